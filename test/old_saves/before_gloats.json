{"phase":"night","plan":{"day":"tuesday","lineups":[{"places":[2,4,1,0,3]},{"places":[0,3,1,2,4]},{"places":[3,1,0,4,2]},{"places":[4,0,3,2,1]},{"places":[3,4,0,1,2]},{"places":[0,4,1,3,2]}]},"agenda":{"demands":[{"court":"hrimm","ceremony":"gate","wish":"best_place"},{"court":"aubrenne","ceremony":"gifts","wish":"best_place"}],"solution":{"day":"tuesday","lineups":[{"places":[2,4,0,1,3]},{"places":[1,2,3,0,4],"away":"aubrenne"},{"places":[1,2,0,3,4]},{"places":[0,2,1,3,4],"away":"lull"},{"places":[3,4,0,1,2]},{"places":[0,4,1,3,2]}]}},"earlier_days":[{"day":"monday","lineups":[{"places":[2,4,1,0,3]},{"places":[0,3,1,2,4]},{"places":[3,1,0,2,4]},{"places":[4,0,3,2,1]},{"places":[3,4,0,1,2]},{"places":[0,4,1,3,2]}]}],"budgets":[]}
