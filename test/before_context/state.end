
3303361611 7195 11 2 4476
