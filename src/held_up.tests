import ./models { model_order, model_waiting_words, without_removed }
import ./sequence { text_of }
import ./session { check_each_turn }

test "in random sessions, every laptop has the model's prose and waiting words" (seed: u64) {
  set_time_limit(120s)
  check_each_turn(seed, (session, author) => {
    (diary, replica) = (session.diary[..], session.simulator.running_node(author).replica)
    expect replica.text().char_list() == without_removed(model_order(replica), diary, replica)

    waiting = gaps(replica).flat_map(gap => gap.characters).filter(each => each.words.size > 0)
    expect waiting.map(each => (each.missing, text_of(each.words)))
      == model_waiting_words(diary, replica)
  })
}
