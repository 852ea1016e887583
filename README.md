# overruns
Chooses a plan that stays cheapest when up to a stated number of its estimates go wrong.
