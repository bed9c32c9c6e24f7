# fortunes

Exact integers of any size for idle games, with fast decimal conversion in both directions.
