Table,Seats
Top,2
4,4
7,6
