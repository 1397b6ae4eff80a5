
696673619 6020 10 2 4195
