"""What the scripts in test/ and slow/ share. They need PROGRAM, PORT and an empty DATABASE_URL."""
