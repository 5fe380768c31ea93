# The Council of the EEC in 1958, where 12 votes carried a proposal.
France 4
Germany 4
Italy 4
Belgium 2
Netherlands 2
Luxembourg 1
