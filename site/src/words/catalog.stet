// Every request that the staff can send. Each worker has one for each day of the week. A request's
// crates are never shown on the belt, so its wording has to let common sense tell good from bad.
import ../rules/request { Request }

pub const requests: List<Request> = [
  Request {
    sender: :mabel,
    kind: :grand,
    merit: :tradition,
    snag: :money,
    needs: :vat,
    crates: 8,
    ask: "Bring back the 1926 violet cream",
    topic: "the violet cream",
    story: "The 1926 violet cream is back, and a line of grandmothers now reaches the canal.",
  },
  Request {
    sender: :mabel,
    kind: :chore,
    merit: :taste,
    snag: :money,
    crates: 3,
    ask: "Replace the bent dipping forks",
    topic: "the new forks",
    story: "With straight forks, the truffles have stopped coming out shaped like commas.",
  },
  Request {
    sender: :mabel,
    kind: :chore,
    merit: :tradition,
    snag: :safety,
    needs: :vat,
    crates: -4,
    ask: "Test boiling sugar with my elbow again",
    topic: "the elbow test",
    story: "Mabel’s elbow found the sugar to be hot. The batch was withdrawn, as was the elbow.",
  },
  Request {
    sender: :mabel,
    kind: :whim,
    merit: :tradition,
    snag: :money,
    crates: 2,
    ask: "Let us sing while we dip, to keep time",
    topic: "the dipping song",
    story: "The dipping song has forty verses and, it turns out, exactly the right tempo.",
  },
  Request {
    sender: :mabel,
    kind: :whim,
    merit: :taste,
    snag: :tradition,
    crates: -3,
    ask: "Let my cat inspect the cream",
    topic: "the cat",
    story: "The cat passed the cream, and then sat in it.",
  },
  Request {
    sender: :otto,
    kind: :grand,
    merit: :money,
    snag: :tradition,
    needs: :yard,
    crates: 8,
    ask: "Heat the place by burning spare cocoa husks",
    topic: "the husk boiler",
    story: "The boiler now runs on husks. Fuel is free, and the whole town smells of brownies.",
  },
  Request {
    sender: :otto,
    kind: :chore,
    merit: :safety,
    snag: :money,
    needs: :ladder,
    crates: 4,
    ask: "Fix the steam pipe that screams",
    topic: "the pipe repair",
    story: "The pipe has stopped screaming. Several staff have learned each other’s names.",
  },
  Request {
    sender: :otto,
    kind: :chore,
    merit: :money,
    snag: :safety,
    crates: -6,
    ask: "Tape down the pressure valve to save steam",
    topic: "the taped valve",
    story: "A great deal of steam was saved, and then spent all at once. The roof is in the next parish.",
  },
  Request {
    sender: :otto,
    kind: :whim,
    merit: :money,
    snag: :tradition,
    needs: :oven,
    crates: -3,
    ask: "Dry my socks in the cocoa oven",
    topic: "the socks",
    story: "Today’s dark chocolate has notes of cherry, oak and Otto.",
  },
  Request {
    sender: :otto,
    kind: :chore,
    merit: :taste,
    snag: :tradition,
    needs: :vat,
    crates: 3,
    ask: "Scrub the vat for the first time ever",
    topic: "the scrubbing",
    story: "The vat has been scrubbed, and proves to be copper. It also holds a third more.",
  },
  Request {
    sender: :priya,
    kind: :grand,
    merit: :taste,
    snag: :tradition,
    needs: :vat,
    crates: 9,
    ask: "Launch my salted caramel. It tested superbly",
    topic: "the salted caramel",
    story: "The salted caramel sold out by ten. A rival firm has sent a wreath.",
  },
  Request {
    sender: :priya,
    kind: :grand,
    merit: :money,
    snag: :taste,
    needs: :vat,
    crates: -8,
    ask: "Replace all the cocoa with turnip",
    topic: "the turnip bar",
    story: "The turnip bar is cheap, brown and nourishing. It’s being returned by the truckload.",
  },
  Request {
    sender: :priya,
    kind: :chore,
    merit: :safety,
    snag: :money,
    crates: 3,
    ask: "Label which jar is sugar and which is soap",
    topic: "the jar labels",
    story: "The jars have been labeled. Complaints about foaming are down to nil.",
  },
  Request {
    sender: :priya,
    kind: :whim,
    merit: :taste,
    snag: :safety,
    needs: :oven,
    crates: -4,
    ask: "See if popping candy scales up to a ton",
    topic: "the ton of popping candy",
    story: "Popping candy does scale up. It was heard at sea.",
  },
  Request {
    sender: :priya,
    kind: :chore,
    merit: :taste,
    snag: :tradition,
    crates: 4,
    ask: "Use a thermometer instead of guessing",
    topic: "the thermometer",
    story: "Thanks to a thermometer, the bars now snap. They used to sort of sigh.",
  },
  Request {
    sender: :cedric,
    kind: :grand,
    merit: :money,
    snag: :tradition,
    needs: :van,
    crates: 7,
    ask: "Buy beans straight from the growers",
    topic: "the bean deal",
    story: "Beans now come straight from the growers, and eleven middlemen are seeking work.",
  },
  Request {
    sender: :cedric,
    kind: :chore,
    merit: :money,
    snag: :taste,
    crates: -5,
    ask: "Swap the hazelnuts for clean gravel",
    topic: "the gravel",
    story: "The gravel praline has had one warm review, from a dentist.",
  },
  Request {
    sender: :cedric,
    kind: :chore,
    merit: :money,
    snag: :tradition,
    crates: 4,
    ask: "Start sending our customers invoices",
    topic: "the invoices",
    story: "Customers were sent invoices, and to general astonishment some have paid.",
  },
  Request {
    sender: :cedric,
    kind: :whim,
    merit: :money,
    snag: :safety,
    crates: -3,
    ask: "Turn off the lights between blinks",
    topic: "the blinking scheme",
    story: "Staff proved unable to blink together. Three walked into the nougat.",
  },
  Request {
    sender: :cedric,
    kind: :whim,
    merit: :tradition,
    snag: :money,
    crates: -2,
    ask: "Do the books with a swan quill",
    topic: "the swan quill",
    story: "The books are beautiful and nine weeks late. The swan is pressing charges.",
  },
  Request {
    sender: :dot,
    kind: :grand,
    merit: :money,
    snag: :safety,
    needs: :yard,
    crates: -8,
    ask: "Deliver all our orders by cannon",
    topic: "the delivery cannon",
    story: "Every order arrived within seconds, over a wide area.",
  },
  Request {
    sender: :dot,
    kind: :chore,
    merit: :safety,
    snag: :money,
    needs: :van,
    crates: 4,
    ask: "Get the van some brakes",
    topic: "the brakes",
    story: "The van can now stop at shops, instead of only passing them.",
  },
  Request {
    sender: :dot,
    kind: :chore,
    merit: :taste,
    snag: :money,
    needs: :van,
    crates: 4,
    ask: "Chill the van so the bars arrive solid",
    topic: "the chilled van",
    story: "Bars now arrive as bars. Shops are returning their ladles.",
  },
  Request {
    sender: :dot,
    kind: :whim,
    merit: :tradition,
    snag: :safety,
    needs: :van,
    crates: -3,
    ask: "Race the milkman, like my dad did",
    topic: "the milk race",
    story: "Dot beat the milkman by a length. The load came third.",
  },
  Request {
    sender: :dot,
    kind: :whim,
    merit: :tradition,
    snag: :money,
    needs: :van,
    crates: 2,
    ask: "Have the van play our old jingle",
    topic: "the jingle",
    story: "The jingle drew two hundred children, some of them solvent.",
  },
  Request {
    sender: :femi,
    kind: :grand,
    merit: :safety,
    snag: :money,
    needs: :ladder,
    crates: 7,
    ask: "Put railings round the chocolate river",
    topic: "the river railings",
    story: "Nobody fell in the river today, so for once it didn’t need straining.",
  },
  Request {
    sender: :femi,
    kind: :chore,
    merit: :safety,
    snag: :tradition,
    needs: :yard,
    crates: 3,
    ask: "Hold our first ever fire drill",
    topic: "the fire drill",
    story: "The fire drill found an exit, and behind it a storeroom full of finished stock.",
  },
  Request {
    sender: :femi,
    kind: :chore,
    merit: :safety,
    snag: :taste,
    needs: :vat,
    crates: -5,
    ask: "Add disinfectant to the mint creams",
    topic: "the disinfectant",
    story: "The mint creams now kill 99% of germs and all repeat business.",
  },
  Request {
    sender: :femi,
    kind: :whim,
    merit: :safety,
    snag: :tradition,
    crates: -3,
    ask: "Give every truffle a tiny helmet",
    topic: "the tiny helmets",
    story: "No truffle was injured today. Only nine were finished.",
  },
  Request {
    sender: :femi,
    kind: :chore,
    merit: :safety,
    snag: :tradition,
    crates: 3,
    ask: "Mop up the butter on the stairs",
    topic: "the mopping",
    story: "The stairs have been mopped. Going down takes longer, but the trays arrive too.",
  },
  Request {
    sender: :greta,
    kind: :grand,
    merit: :taste,
    snag: :money,
    needs: :oven,
    crates: 8,
    ask: "Slow-roast a prize batch for the county fair",
    topic: "the prize batch",
    story: "Greta’s slow roast took gold at the fair. One judge had to be led away.",
  },
  Request {
    sender: :greta,
    kind: :chore,
    merit: :money,
    snag: :taste,
    needs: :oven,
    crates: -5,
    ask: "Roast twice as hot for half as long",
    topic: "the fast roast",
    story: "The beans were done in record time, and have been sold to an art school as charcoal.",
  },
  Request {
    sender: :greta,
    kind: :chore,
    merit: :safety,
    snag: :tradition,
    needs: :oven,
    crates: 3,
    ask: "Fit the oven with a door",
    topic: "the oven door",
    story: "The oven has a door. Greta’s eyebrows are expected back by spring.",
  },
  Request {
    sender: :greta,
    kind: :whim,
    merit: :tradition,
    snag: :taste,
    needs: :oven,
    crates: -3,
    ask: "Smoke Granny’s kippers beside the beans",
    topic: "the kippers",
    story: "The kippers were excellent. So, in the same way, was the milk chocolate.",
  },
  Request {
    sender: :greta,
    kind: :chore,
    merit: :taste,
    snag: :money,
    needs: :oven,
    crates: 4,
    ask: "Toast the almonds before they go in",
    topic: "the toasted almonds",
    story: "The almonds have been toasted, and so, at lunch, was Greta.",
  },
  Request {
    sender: :hugo,
    kind: :grand,
    merit: :taste,
    snag: :money,
    needs: :van,
    crates: -7,
    ask: "Send me round the world for a year, to taste",
    topic: "the world tour",
    story: "Hugo has left with the van and the petty cash. A postcard says “nutty.”",
  },
  Request {
    sender: :hugo,
    kind: :chore,
    merit: :taste,
    snag: :tradition,
    crates: 4,
    ask: "Drop the flavor that everyone spits out",
    topic: "the end of the sprout cream",
    story: "The sprout cream has been retired after 61 years. Sales of the assortment doubled.",
  },
  Request {
    sender: :hugo,
    kind: :chore,
    merit: :safety,
    snag: :tradition,
    crates: -4,
    ask: "Bite every chocolate, to check it’s safe",
    topic: "the bite test",
    story: "Every chocolate has been certified safe, and half of each has been shipped.",
  },
  Request {
    sender: :hugo,
    kind: :whim,
    merit: :taste,
    snag: :tradition,
    needs: :vat,
    crates: -3,
    ask: "Bathe in the vat, to know the flavor",
    topic: "the bath",
    story: "Hugo now knows the flavor. The flavor also knows Hugo.",
  },
  Request {
    sender: :hugo,
    kind: :whim,
    merit: :taste,
    snag: :tradition,
    crates: 2,
    ask: "Give me a glass of water between tastings",
    topic: "the glass of water",
    story: "After a sip of water, Hugo reports that the chocolates are all different.",
  },
  Request {
    sender: :ines,
    kind: :grand,
    merit: :tradition,
    snag: :money,
    crates: 7,
    ask: "Revive the gift tins that people collect",
    topic: "the gift tins",
    story: "The gift tins are back and selling fast. The nation has somewhere to keep its buttons.",
  },
  Request {
    sender: :ines,
    kind: :chore,
    merit: :money,
    snag: :tradition,
    crates: 3,
    ask: "Wrap each bar once instead of five times",
    topic: "the single wrapper",
    story: "Bars are now wrapped once. Customers are thrilled to find chocolate inside.",
  },
  Request {
    sender: :ines,
    kind: :chore,
    merit: :safety,
    snag: :taste,
    crates: -4,
    ask: "Seal every bar in tar, to keep germs out",
    topic: "the tar seal",
    story: "Nothing can get into the new bars, including the public.",
  },
  Request {
    sender: :ines,
    kind: :whim,
    merit: :tradition,
    snag: :money,
    needs: :ladder,
    crates: -3,
    ask: "Tie a giant bow on the chimney",
    topic: "the chimney bow",
    story: "The bow looked lovely, and sent all the smoke back indoors.",
  },
  Request {
    sender: :ines,
    kind: :whim,
    merit: :tradition,
    snag: :money,
    crates: 2,
    ask: "Put the old love notes back in the wrappers",
    topic: "the love notes",
    story: "The love notes have led to three weddings, all of which ordered favors.",
  },
  Request {
    sender: :jun,
    kind: :grand,
    merit: :money,
    snag: :tradition,
    crates: 7,
    ask: "Let people order from us online",
    topic: "the website",
    story: "The factory has a website, and its first orders from beyond the bus route.",
  },
  Request {
    sender: :jun,
    kind: :grand,
    merit: :money,
    snag: :safety,
    needs: :ladder,
    crates: -7,
    ask: "Run the belt at ninety miles an hour",
    topic: "the turbo belt",
    story: "Output was tremendous. It’s being scraped off the far wall.",
  },
  Request {
    sender: :jun,
    kind: :chore,
    merit: :safety,
    snag: :money,
    crates: 3,
    ask: "Have someone show me how the slicer works",
    topic: "the slicer lesson",
    story: "Jun has been shown the slicer, and can still count to ten.",
  },
  Request {
    sender: :jun,
    kind: :whim,
    merit: :money,
    snag: :tradition,
    needs: :ladder,
    crates: -3,
    ask: "Commute to my bench by zip line",
    topic: "the zip line",
    story: "Jun reached the bench in four seconds, and the meringues in five.",
  },
  Request {
    sender: :jun,
    kind: :whim,
    merit: :taste,
    snag: :tradition,
    needs: :oven,
    crates: 3,
    ask: "Try pretzels in it. My friends all love it",
    topic: "the pretzel bar",
    story: "The pretzel bar is a hit. Senior staff are eating it under protest.",
  },
  Request {
    sender: :walter,
    kind: :grand,
    merit: :tradition,
    snag: :money,
    needs: :yard,
    crates: -8,
    ask: "Cast a forty-foot Founder in chocolate",
    topic: "the chocolate Founder",
    story: "The Founder stood proudly until noon, then knelt, then spread.",
  },
  Request {
    sender: :walter,
    kind: :chore,
    merit: :tradition,
    snag: :money,
    needs: :ladder,
    crates: 4,
    ask: "Fetch the lost fudge recipe from the attic",
    topic: "the lost recipe",
    story: "The lost fudge recipe has been found. The secret ingredient was more butter.",
  },
  Request {
    sender: :walter,
    kind: :chore,
    merit: :tradition,
    snag: :taste,
    needs: :vat,
    crates: -5,
    ask: "Use up the milk we laid down in 1974",
    topic: "the 1974 milk",
    story: "The 1974 milk left the churn under its own power.",
  },
  Request {
    sender: :walter,
    kind: :whim,
    merit: :tradition,
    snag: :safety,
    needs: :yard,
    crates: -3,
    ask: "Fire the Founder’s musket at lunch",
    topic: "the musket salute",
    story: "The musket still works. The syrup tank no longer does.",
  },
  Request {
    sender: :walter,
    kind: :chore,
    merit: :tradition,
    snag: :money,
    crates: 3,
    ask: "Ring the old bell so shifts start on time",
    topic: "the shift bell",
    story: "The bell is back, and the morning shift has met the morning.",
  },
  Request {
    sender: :lola,
    kind: :grand,
    merit: :tradition,
    snag: :safety,
    needs: :yard,
    crates: 8,
    ask: "Reopen our famous sold-out factory tours",
    topic: "the factory tours",
    story: "The tours emptied the gift shop, and nearly every child was accounted for.",
  },
  Request {
    sender: :lola,
    kind: :grand,
    merit: :taste,
    snag: :money,
    needs: :yard,
    crates: -7,
    ask: "Rain free truffles on the city from a blimp",
    topic: "the truffle blimp",
    story: "The city enjoyed the free truffles, and sees no need to buy any until March.",
  },
  Request {
    sender: :lola,
    kind: :chore,
    merit: :money,
    snag: :tradition,
    needs: :ladder,
    crates: 3,
    ask: "Fix the sign, which now says HOC LATE",
    topic: "the sign",
    story: "The sign has been mended. Passersby had taken us for a Latin school.",
  },
  Request {
    sender: :lola,
    kind: :whim,
    merit: :money,
    snag: :tradition,
    crates: -3,
    ask: "Add a sponsor’s garlic to the toffee",
    topic: "the garlic toffee",
    story: "The sponsor is delighted, from a distance.",
  },
  Request {
    sender: :lola,
    kind: :chore,
    merit: :money,
    snag: :safety,
    needs: :van,
    crates: 4,
    ask: "Sell our misshapes at the busy market",
    topic: "the market stall",
    story: "The misshapes sold out as “artisanal,” at twice the price.",
  },
  Request {
    sender: :nigel,
    kind: :grand,
    merit: :safety,
    snag: :money,
    needs: :yard,
    crates: -7,
    ask: "Dig a moat, and stock it with crocodiles",
    topic: "the moat",
    story: "Nothing was stolen today. Nothing was collected or delivered either.",
  },
  Request {
    sender: :nigel,
    kind: :chore,
    merit: :safety,
    snag: :tradition,
    crates: 4,
    ask: "Lock the back door at night",
    topic: "the locked door",
    story: "With the back door locked, last night’s chocolate was still here this morning.",
  },
  Request {
    sender: :nigel,
    kind: :chore,
    merit: :taste,
    snag: :money,
    needs: :ladder,
    crates: 3,
    ask: "Evict the pigeons from above the nougat",
    topic: "the pigeon eviction",
    story: "The pigeons have gone, and the nougat has lost its marbling.",
  },
  Request {
    sender: :nigel,
    kind: :whim,
    merit: :tradition,
    snag: :money,
    crates: -2,
    ask: "Put the factory ghost on the payroll",
    topic: "the ghost’s wages",
    story: "The ghost has been hired, and has claimed 112 years of back pay.",
  },
  Request {
    sender: :nigel,
    kind: :whim,
    merit: :safety,
    snag: :money,
    crates: 2,
    ask: "Buy a battery for my flashlight",
    topic: "the battery",
    story: "Nigel’s flashlight has revealed who was eating the stock. It was badgers.",
  },
  Request {
    sender: :yuki,
    kind: :grand,
    merit: :taste,
    snag: :tradition,
    needs: :oven,
    crates: 7,
    ask: "Make the filled eggs that shops beg us for",
    topic: "the filled eggs",
    story: "The filled eggs are ordered through to next year. Local hens are said to be rattled.",
  },
  Request {
    sender: :yuki,
    kind: :chore,
    merit: :money,
    snag: :tradition,
    crates: 3,
    ask: "Fix the mold that gives rabbits three ears",
    topic: "the rabbit mold",
    story: "Rabbits now have two ears, which leaves enough over for a lot more rabbits.",
  },
  Request {
    sender: :yuki,
    kind: :chore,
    merit: :money,
    snag: :taste,
    needs: :vat,
    crates: -4,
    ask: "Bulk out the Santas with candle wax",
    topic: "the wax Santas",
    story: "The Santas taste of nothing, but each burns for six hours.",
  },
  Request {
    sender: :yuki,
    kind: :whim,
    merit: :taste,
    snag: :safety,
    crates: -3,
    ask: "Give the hedgehogs real, sharp spines",
    topic: "the lifelike hedgehogs",
    story: "The hedgehogs are wonderfully lifelike, say doctors.",
  },
  Request {
    sender: :yuki,
    kind: :whim,
    merit: :tradition,
    snag: :money,
    needs: :van,
    crates: -2,
    ask: "Drive the retired molds to the seaside",
    topic: "the seaside trip",
    story: "The molds had a quiet day at the beach. The deliveries had one at the depot.",
  },
]
