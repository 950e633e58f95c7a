
2634339012 12691 24 2 4943
