{"phase":"afternoon","plan":{"day":"tuesday","lineups":[{"places":[3,4,1,0,2],"away":"hrimm"},{"places":[0,1,3,2,4],"away":"karsk"},{"places":[2,4,0,1,3]},{"places":[3,2,0,1,4],"away":"lull"},{"places":[1,0,3,4,2],"away":"lull"},{"places":[1,0,3,2,4],"away":"hrimm"}]},"agenda":{"demands":[{"court":"lull","ceremony":"gate","wish":{"outdo":"hrimm"}},{"court":"oum","ceremony":"bows","wish":{"outdo":"karsk"}}],"solution":{"day":"tuesday","lineups":[{"places":[3,4,1,0,2],"away":"oum"},{"places":[0,1,2,3,4]},{"places":[0,4,1,2,3],"away":"aubrenne"},{"places":[3,2,0,1,4],"away":"lull"},{"places":[1,0,3,4,2],"away":"lull"},{"places":[1,0,3,2,4],"away":"hrimm"}]}},"earlier_days":[{"day":"monday","lineups":[{"places":[3,4,1,0,2],"away":"hrimm"},{"places":[0,1,3,2,4],"away":"karsk"},{"places":[2,4,0,1,3]},{"places":[3,2,0,1,4],"away":"lull"},{"places":[1,0,3,4,2],"away":"lull"},{"places":[1,0,3,2,4],"away":"hrimm"}]}]}
