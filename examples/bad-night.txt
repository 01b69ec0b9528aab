# A terrible network and failing batteries. Every seed ends with the same prose.
authors ann bo cy
network loss 40% repeat 20% delay 1..8

ann append "The tide came in."
settle

cy offline
cy append " The boats rose."
cy crash
ann replace "came" with "crept"
bo insert "At dusk: " at 0
wait 5
show

# Bo's power fails as he saves what Ann sends him.
bo crash while saving
ann insert " slowly" after "crept in"
settle

bo restart
cy restart
cy online
settle
ann expect "At dusk: The tide crept in slowly. The boats rose."
bo expect "At dusk: The tide crept in slowly. The boats rose."
cy expect "At dusk: The tide crept in slowly. The boats rose."
