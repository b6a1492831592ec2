# miner

Proposes rules that seem always to hold of some sample records, and checks new records against them.
