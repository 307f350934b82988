.sent-home { display: block }
