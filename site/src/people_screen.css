dialog small { margin-bottom: -0.75rem }
