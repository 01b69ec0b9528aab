// Plays a script on the simulator, and prints what it asks to see.
import ./clashes { NoSuchClash, resolution }
import ./editing { NoSuchPlace }
import ./identity { Author }
import ./network { Envelope, Fate, Traffic }
import ./report { describe, describe_clashes, quote }
import ./script { Action, Command, LineError, Script }
import ./simulator { Outages, Simulator, WrongState }

data WrongText { author: Author, expected: Text, found: Text }

// Stops at the first step that can't be done, and fails with its line. Either way, it ends by
// showing the copies.
pub fn play(script: Script, seed: u64, is_tracing: Bool) {
  names = script.authors
  var simulator = Simulator.new(names.size, seed)
  with Traffic, Outages = Narrator { names, is_tracing } {
    for step in script.steps {
      run(edit simulator, step.command, names) catch e {
        show(simulator, names)
        message = match e {
          WrongState(:is_crashed(author)) => "{names[author]} has crashed, and needs a restart"
          WrongState(:is_running(author)) => "{names[author]} is already running"
          NoSuchPlace(:no_phrase(phrase)) => "{quote(phrase)} isn't in this author's copy"
          NoSuchPlace(:past_the_end(size)) => "this author's copy ends at position {size}"
          NoSuchClash(missing) => "there's no clash {missing.number}, as this author's copy has {missing.count.with_noun("clash", "clashes")}"
          WrongText(wrong) => "expected {names[wrong.author]} to have {quote(wrong.expected)}, but found {quote(wrong.found)}"
        }

        fail LineError { line: step.line, message }
      }
    }
  }

  if script.steps.last()?.command != :show { show(simulator, names) }
}

fn run(edit simulator: Simulator, command: Command, names: [Text]) {
  match command {
    :set_network(conditions) => for condition in conditions {
      match condition {
        :loss(rate) => simulator.network.loss = rate
        :repeat(rate) => simulator.network.repeat = rate
        :delay(delay) => simulator.network.delay = delay
      }
    }
    :set_link(a, b, is_up) => simulator.network.set_link(a, b, is_up)
    :wait(ticks) => simulator.wait(ticks)
    :settle => simulator.settle()
    :show => show(simulator, names)
    :act(author, action) => act(edit simulator, author, action, names)
  }
}

fn act(edit simulator: Simulator, author: Author, action: Action, names: [Text]) {
  match action {
    :make(request) => simulator.make(author, request)
    :list_clashes => for line in describe_clashes(simulator, author, names) { Console.print(line) }
    :resolve(number, text) => {
      request = resolution(simulator.running_node(author).replica, number, text)
      simulator.make(author, request)
    }
    :set_online(is_online) => simulator.network.set_online(author, is_online)
    :crash => simulator.crash(author)
    :crash_while_saving => simulator.crash_during_next_save(author)
    :restart => simulator.restart(author)
    :new_laptop => simulator.replace_laptop(author)
    :expect_text(expected) => {
      found = simulator.running_node(author).replica.text()
      if found != expected { fail WrongText { author, expected, found } }
    }
  }
}

fn show(simulator: Simulator, names: [Text]) {
  for line in describe(simulator, names) { Console.print(line) }
}

type Narrator { names: [Text], is_tracing: Bool }

Narrator is Traffic {
  fn note(self, now: Int, envelope: Envelope, fate: Fate) {
    if not @is_tracing { return }
    contents = match envelope.message {
      :summary(_) => "summary"
      :operations(operations) => operations.size.with_noun("operation", "operations")
    }

    Console.print(
      "tick {now}: {@names[envelope.from]} -> {@names[envelope.to]}: {contents} {fate.name}"
    )
  }

  fn skip_summaries(self, start: Int, end: Int) {
    if @is_tracing {
      Console.print("tick {start}: nothing can be exchanged, so summaries pause until tick {end}")
    }
  }
}

Narrator is Outages {
  fn struck(self, now: Int, author: Author) {
    Console.print("tick {now}: {@names[author]} lost power while saving")
  }
}
