# spurs

Finds the spurs in a recorded sweep, and explains each as a combination of known carriers.
