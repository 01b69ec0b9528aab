# Ann cuts a sentence while Bo is adding words inside it. His words stay.
authors ann bo

ann append "She left. The door banged shut. Rain fell."
settle

cut ann bo
ann delete "The door banged shut. "
bo insert "Nobody heard. " after "The door "
show

mend ann bo
settle
ann expect "She left. Nobody heard. Rain fell."
bo expect "She left. Nobody heard. Rain fell."
