Dish,Also called,For
Sea bass,fish; bass; seabass,
Roast beef,beef; steak; meat,
Mushroom risotto,risotto; vegetarian; veggie; veg,
Child's meal,child; children; kid; kids meal; children's meal; child meal,children
