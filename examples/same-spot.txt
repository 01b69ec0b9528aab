# Two authors type at the same spot while they're apart.
authors ann bo

ann append "It was a night."
settle

bo offline
ann insert "stormy " before "night"
bo insert "dark " before "night"
show

bo online
settle
ann expect "It was a dark stormy night."
bo expect "It was a dark stormy night."
