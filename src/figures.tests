expect runs_for_wickets(Score { runs: 6, wickets: 2 }) == "6/2"
expect [0, 5, 12, 15].map(balls => overs_with_point_zero(balls)) == ["0.0", "0.5", "2.0", "2.3"]

expect [0, 5, 12, 15, 60].map(balls => overs_without_point_zero(balls))
  == ["0", "0.5", "2", "2.3", "10"]

expect [1, 6, 7, 120].map(number => ball_name(number)) == ["0.1", "0.6", "1.1", "19.6"]
expect rate_text(905) == "9.05"
