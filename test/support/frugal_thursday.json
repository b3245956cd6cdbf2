{"phase":"afternoon","plan":{"day":"thursday","lineups":[{"places":[2,3,1,0,4]},{"places":[0,2,1,4,3],"away":"karsk"},{"places":[3,1,0,2,4]},{"places":[4,0,3,2,1],"away":"aubrenne"},{"places":[3,0,4,1,2],"away":"hrimm"},{"places":[0,4,1,3,2]}]},"agenda":{"demands":[{"court":"hrimm","ceremony":"toasts","wish":"attend"},{"court":"aubrenne","ceremony":"gifts","wish":"attend"},{"court":"lull","ceremony":"fire","wish":"best_place"},{"court":"oum","ceremony":"bows","wish":{"outdo":"karsk"}},{"court":"karsk","ceremony":"gate","wish":{"banish":"oum"}}],"solution":{"day":"thursday","lineups":[{"places":[2,4,1,0,3],"away":"oum"},{"places":[1,3,2,0,4]},{"places":[3,0,1,4,2],"away":"oum"},{"places":[0,3,2,4,1]},{"places":[3,0,2,1,4],"away":"oum"},{"places":[2,3,4,1,0],"away":"lull"}]}},"earlier_days":[{"day":"monday","lineups":[{"places":[2,4,1,0,3]},{"places":[0,3,2,1,4]},{"places":[3,1,0,2,4]},{"places":[0,2,1,3,4]},{"places":[1,0,4,3,2]},{"places":[2,1,4,3,0]}]},{"day":"tuesday","lineups":[{"places":[2,4,1,0,3]},{"places":[0,3,2,1,4]},{"places":[3,1,0,2,4]},{"places":[0,2,1,3,4]},{"places":[1,0,4,3,2]},{"places":[2,1,4,3,0]}]},{"day":"wednesday","lineups":[{"places":[2,4,1,0,3]},{"places":[0,3,2,1,4]},{"places":[3,1,0,2,4]},{"places":[0,2,1,3,4]},{"places":[1,0,4,3,2]},{"places":[2,1,4,3,0]}]}],"budgets":[{"morning":{"day":"monday","lineups":[{"places":[2,4,1,0,3]},{"places":[0,3,2,1,4]},{"places":[3,1,0,2,4]},{"places":[0,2,1,3,4]},{"places":[1,0,4,3,2]},{"places":[2,1,4,3,0]}]},"cheapest_win":{"day":"monday","lineups":[{"places":[2,4,1,0,3]},{"places":[0,3,2,1,4]},{"places":[3,1,0,2,4]},{"places":[0,2,1,3,4]},{"places":[1,0,4,3,2]},{"places":[2,1,4,3,0]}]},"was_chamberlain_asked":false},{"morning":{"day":"tuesday","lineups":[{"places":[2,4,1,0,3]},{"places":[0,3,2,1,4]},{"places":[3,1,0,2,4]},{"places":[0,2,1,3,4]},{"places":[1,0,4,3,2]},{"places":[2,1,4,3,0]}]},"cheapest_win":{"day":"tuesday","lineups":[{"places":[2,4,1,0,3]},{"places":[0,3,2,1,4]},{"places":[3,1,0,2,4]},{"places":[0,2,1,3,4]},{"places":[1,0,4,3,2]},{"places":[2,1,4,3,0]}]},"was_chamberlain_asked":false},{"morning":{"day":"wednesday","lineups":[{"places":[2,4,1,0,3]},{"places":[0,3,2,1,4]},{"places":[3,1,0,2,4]},{"places":[0,2,1,3,4]},{"places":[1,0,4,3,2]},{"places":[2,1,4,3,0]}]},"cheapest_win":{"day":"wednesday","lineups":[{"places":[2,4,1,0,3]},{"places":[0,3,2,1,4]},{"places":[3,1,0,2,4]},{"places":[0,2,1,3,4]},{"places":[1,0,4,3,2]},{"places":[2,1,4,3,0]}]},"was_chamberlain_asked":false},{"morning":{"day":"thursday","lineups":[{"places":[2,3,1,0,4]},{"places":[0,2,1,4,3],"away":"karsk"},{"places":[3,1,0,2,4]},{"places":[4,0,3,2,1],"away":"aubrenne"},{"places":[3,0,4,1,2],"away":"hrimm"},{"places":[0,4,1,3,2]}]},"cheapest_win":{"day":"thursday","lineups":[{"places":[2,3,1,0,4],"away":"oum"},{"places":[0,4,1,2,3],"away":"lull"},{"places":[3,0,1,2,4]},{"places":[1,0,3,2,4]},{"places":[3,0,4,1,2],"away":"karsk"},{"places":[0,4,1,3,2]}]},"was_chamberlain_asked":false}]}
