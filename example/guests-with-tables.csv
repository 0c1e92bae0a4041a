Guests,RSVP,Meals,Dietary notes,Table
"Tom and Becky Marsh, Olivia (7), Jack (4)",yes,"2 beef, 2 kids meal",one of us is coeliac,"4, kids 7, Tom: Top"
Ana and Luis Ortega,yes,2 fish,Ana no nuts,top table
Eve Reed,maybe,,,Table 4
Sue Hill,yes,risotto,,tbc
