Guests,Party size,RSVP,Meals,Dietary notes
Ana and Luis Ortega plus two kids,4,yes,"two fish, one child's meal, Ana no nuts",
Dr Priya Nair & guest,2,Yes,"Priya risotto, guest beef",one of us is coeliac
Mr and Mrs John Whitfield,2,accept,1 beef 1 fish,
"Sue, Tom and Mia de la Cruz",3,"Yes, Tom can't come",fish each,"Mia allergic to sesame, eggs"
The Okafor family,3,3 attending,2 beef and 1 veggie,
Aunt Rosa,1,regrets,,
Wei Chen (vegan) and Sam Reed,3,,,
