# Two authors change the same word while they're apart, and one of them resolves the clash.
authors ann bo
ann append "The grey cat sat."
settle

bo offline
ann replace "grey" with "white"
bo replace "grey" with "black"
bo append " It purred."
show

bo online
settle
ann clashes

ann resolve 1 with "white"
settle
bo expect "The white cat sat. It purred."
