.sent-home, .dozed { display: block }
