
1991435554 8752 17 2 4476
