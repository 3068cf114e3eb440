# Who Drank My Sap

A hidden-route duel between marmosets, for the terminal. So far it only draws the grove.
