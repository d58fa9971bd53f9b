A script locks this file while it has its turn. See turns.py.
