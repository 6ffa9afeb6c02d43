// A forester admits each resident who has joined by themselves.
