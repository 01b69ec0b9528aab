# Cy can't reach Ann, so he gets Bo's edits before the words that they refer to.
authors ann bo cy
cut ann cy

ann append "Call me Bob"
wait 1
bo replace "Bob" with "Ishmael"
wait 1
show

# What's waiting is saved too, and Bo passes Ann's words on.
cy crash
cy restart
settle
cy expect "Call me Ishmael"
