# ties
Decides whether returned rows are a legal answer to a sorted, limited or grouped query, when ties allow several answers to be right.
