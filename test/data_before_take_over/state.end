
1323173691 6975 11 2 4883
