# Two authors fix the same word, and one of them resolves the clash.
authors ann bo
ann append "The grey cat sat."
settle

ann replace "grey" with "white"
bo replace "grey" with "black"
settle
ann clashes

ann resolve 1 with "white"
settle
bo expect "The white cat sat."
