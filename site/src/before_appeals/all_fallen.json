{"number":1,"shifts":[{"places":["floor","floor","floor","floor","floor","floor","floor"],"stamps":[null,null,null],"travel":67000},{"places":["floor","floor","floor","floor","floor","floor","floor","floor","floor"],"stamps":[null,null,null],"travel":69000}],"requests":[[{"sender":"priya","kind":"grand","merit":"taste","snag":"tradition","needs":"vat","crates":9,"ask":"","topic":"the salted caramel","story":""},{"sender":"otto","kind":"chore","merit":"safety","snag":"money","needs":"ladder","crates":4,"ask":"","topic":"the pipe repair","story":""},{"sender":"dot","kind":"whim","merit":"tradition","snag":"safety","needs":"van","crates":-3,"ask":"","topic":"the milk race","story":""},{"sender":"yuki","kind":"chore","merit":"money","snag":"tradition","crates":3,"ask":"","topic":"the rabbit mold","story":""},{"sender":"greta","kind":"whim","merit":"tradition","snag":"taste","needs":"oven","crates":-3,"ask":"","topic":"the kippers","story":""},{"sender":"ines","kind":"whim","merit":"tradition","snag":"money","crates":2,"ask":"","topic":"the love notes","story":""},{"sender":"jun","kind":"chore","merit":"safety","snag":"money","crates":3,"ask":"","topic":"the slicer lesson","story":""}],[{"sender":"priya","kind":"grand","merit":"money","snag":"taste","needs":"vat","crates":-8,"ask":"","topic":"the turnip bar","story":""},{"sender":"cedric","kind":"whim","merit":"money","snag":"safety","crates":-3,"ask":"","topic":"the blinking scheme","story":""},{"sender":"nigel","kind":"whim","merit":"tradition","snag":"money","crates":-2,"ask":"","topic":"the ghost’s wages","story":""},{"sender":"jun","kind":"grand","merit":"money","snag":"tradition","crates":7,"ask":"","topic":"the website","story":""},{"sender":"greta","kind":"chore","merit":"taste","snag":"money","needs":"oven","crates":4,"ask":"","topic":"the toasted almonds","story":""},{"sender":"hugo","kind":"chore","merit":"taste","snag":"tradition","crates":4,"ask":"","topic":"the end of the sprout cream","story":""},{"sender":"otto","kind":"chore","merit":"money","snag":"safety","crates":-6,"ask":"","topic":"the taped valve","story":""},{"sender":"lola","kind":"chore","merit":"money","snag":"tradition","needs":"ladder","crates":3,"ask":"","topic":"the sign","story":""},{"sender":"dot","kind":"chore","merit":"taste","snag":"money","needs":"van","crates":4,"ask":"","topic":"the chilled van","story":""}]]}
