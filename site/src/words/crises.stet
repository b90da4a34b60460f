// The thirty crises, each with its three orders and the headlines that they can lead to.
import ../rules/acts { Act, Approach }
import ../rules/fortune { Crisis }
import ../rules/reign { Reign }

pub data Plan { order: Text, triumph: Text, disaster: Text }

// The plans are in the order of the approaches, from timid to sharkish.
pub data Story { title: Text, briefing: Text, plans: List<Plan> }

pub fn Story.plan(self, approach: Approach) -> Plan { @plans[Int(approach)] }

pub fn story_of(crisis: Crisis) -> Story {
  match crisis.post {
    :treasury => treasury[crisis.number]
    :defense => defense[crisis.number]
    :tides => tides[crisis.number]
    :food => food[crisis.number]
    :surface => surface[crisis.number]
  }
}

pub fn title(reign: Reign, act: Act) -> Text { story_of(reign.crisis(act.week)).title }

// Returns the crisis's name as it's written in the middle of a sentence.
pub fn affair(reign: Reign, act: Act) -> Text { "the {title(reign, act)}" }

pub fn plan_of(reign: Reign, act: Act) -> Plan {
  story_of(reign.crisis(act.week)).plan(act.approach)
}

fn story(name: Str, briefing: Str, plans: [(Str, Str, Str)]) -> Story {
  Story {
    title: name,
    briefing,
    plans: plans.map(((order, triumph, disaster)) => Plan { order, triumph, disaster }),
  }
}

const treasury: List<Story> = [
  story(
    "Sand Dollar Crash",
    "The currency turns out to be alive, sire, and much of it has wandered off.",
    [
      ("Appeal for calm", "Currency Stops to Listen, Is Caught", "Savings Leave Calmly"),
      ("Peg it to the seabed", "Dollar Firm, Audibly Annoyed", "Nobody Can Pick Up Wages"),
      ("Declare all sand to be money", "Everyone Rich", "Loaf Now Costs One Beach"),
    ],
  ),
  story(
    "Shell Bubble",
    "No young hermit crab can afford a shell. One is renting half a bottle cap.",
    [
      ("Commission a housing survey", "Crabs Move Into Survey", "Survey Finds Nobody Home"),
      (
        "Make everyone move up one size",
        "Nation Swaps Homes in an Afternoon",
        "Chain Collapses, Thousands Nude",
      ),
      (
        "Nationalize the snails",
        "Homes for All, Slugs at Record High",
        "New Homes Crawl Back to Owners",
      ),
    ],
  ),
  story(
    "Octopus Audit",
    "The auditor has found eight holes in the budget, and is pointing at all of them.",
    [
      ("Ask for more time", "Auditor Dies of Old Age", "Auditor Returns With Squid"),
      ("Reclassify the budget as a sponge", "Holes Now a Feature", "Budget Absorbs Pensions"),
      (
        "Bribe each arm separately",
        "Accounts Approved, Five Arms to Three",
        "Seventh Arm Was Wearing a Wire",
      ),
    ],
  ),
  story(
    "Oyster Strike",
    "The oysters will make no more pearls. They say they are not irritated enough.",
    [
      ("Put them on hold", "Hold Music Yields Bumper Crop", "Oysters Find Hold Music Soothing"),
      ("Send in consultants", "Pearls the Size of Melons", "Consultants’ Fee Is All the Pearls"),
      (
        "Open negotiations with a lemon",
        "Strike Ends in Four Seconds",
        "Union Leaders Served on Ice",
      ),
    ],
  ),
  story(
    "Galleon Windfall",
    "A treasure ship has landed on the Treasury. We are solvent, but flat.",
    [
      ("Leave it where it is", "Economy Has Solid Gold Ceiling", "Tapping From Under Ship Stops"),
      ("Let the gold trickle down", "Coin Reaches Poor, Economists Stunned", "Poor Concussed"),
      ("Sink another one", "Growth Strategy Lands Safely", "Second Ship Was Carrying Anvils"),
    ],
  ),
  story(
    "Loan Shark Affair",
    "The national debt is owed to your cousin Vinnie, who is outside, circling.",
    [
      (
        "Pretend the kingdom is out",
        "Creditor Leaves Note, Goes Home",
        "Anglerfish Leaves Light On",
      ),
      (
        "Move the money offshore",
        "Money Found to Be Offshore Already",
        "Reserves Wash Up in Portugal",
      ),
      ("Have him over for dinner", "Debt Consolidated Internally", "Vinnie Has Brothers"),
    ],
  ),
]

const defense: List<Story> = [
  story("Orca Ultimatum", "The orcas are massing at the border. They are wearing salmon as hats.", [
    ("Compliment the hats", "Peace in Our Tide", "Orcas Detect Sarcasm"),
    ("Develop a larger hat", "Hat Gap Closed", "Army Pinned Under Halibut"),
    ("Bite first", "Orcas Recall Prior Engagement", "War Lost by Lunch"),
  ]),
  story(
    "Pufferfish Overrun",
    "The new pufferfish deterrent is at three times its estimate, and still swelling.",
    [
      ("Speak to it softly", "Deterrent Deflates on Schedule", "Deterrent Startled by Whisper"),
      ("Parade it through town", "Crowds Awed at Safe Distance", "Deterrent Wedged in High Street"),
      ("Make cuts", "Savings Felt for Miles", "Bang"),
    ],
  ),
  story(
    "Submarine Incident",
    "A long metal whale has parked on the parade ground. All it will say is ping.",
    [
      ("Give it a parking ticket", "Foreign Navy Pays Promptly", "Warden Last Seen Near Murmansk"),
      ("Say “pong”", "Historic Dialogue Opens", "“Pong” Was the Launch Code"),
      ("Open the tin", "Ninety Sailors, No Bones", "Kingdom Now Glows at Night"),
    ],
  ),
  story("Crab Mutiny", "The infantry were ordered to advance, sire, and have all gone sideways.", [
    ("Rotate the map", "Army Advancing Splendidly", "Army Takes Own Capital"),
    (
      "Send in the seahorses",
      "Cavalry Arrives Within the Month",
      "Entire Cavalry on Paternity Leave",
    ),
    ("Mention the word “bisque”", "Crab Walks Forward", "Palace Caught in Pincer Movement"),
  ]),
  story(
    "Kraken Question",
    "The Kraken has served its sentence and is asking, politely, to be released.",
    [
      ("Mislay the paperwork", "Kraken Goes Back to Sleep", "Kraken Comes In to Ask About Form"),
      ("Offer it community service", "Kraken a Hit as Crossing Guard", "Community No Longer There"),
      ("Release the Kraken", "Enemies Surrender, Some Unprompted", "Kraken Remembers the Judge"),
    ],
  ),
  story(
    "Cuttlefish Spy Ring",
    "We have lost our best spy. He may have defected, or he may be that chair.",
    [
      ("Leave his wages out", "Chair Signs for Wages", "Eleven Chairs Claim Back Pay"),
      ("Interrogate the furniture", "Sofa Names Names", "Ottoman Was Real Ambassador"),
      ("Bite everything once", "Spy Found, Mostly", "Palace Was Load-Bearing"),
    ],
  ),
]

const tides: List<Story> = [
  story("Late Tide", "The 6:42 tide is nine hours late. Commuters are drying out on the rocks.", [
    ("Call it tomorrow’s tide", "Tide Fifteen Hours Early", "Two Tides Come at Once"),
    ("Run a replacement whale", "Whale Cleaner and Faster Than Tide", "Passengers Filtered"),
    ("Sack the Moon", "Chastened Moon Back at Work", "Moon Takes Ocean With It"),
  ]),
  story(
    "Great Bleaching",
    "The reef has gone completely white, and the residents have begun to notice.",
    [
      ("Call it minimalism", "Reef Wins Design Award", "Camouflaged Residents All Eaten"),
      ("Have it painted", "Reef Lovely in Apricot", "It Was Watercolor"),
      ("Tow in an iceberg", "Reef Refreshed, Drinks Improved", "Iceberg Followed by Liner"),
    ],
  ),
  story(
    "Whirlpool Bypass",
    "The new ring road has become a whirlpool. Traffic has never moved so fast.",
    [
      ("Put up a sign", "Drivers Enjoy Sign Every Four Seconds", "Sign Joins Traffic"),
      (
        "Charge a toll for each lap",
        "Deficit Cleared by One Dizzy Herring",
        "Herring Owes Nine Million, Sues",
      ),
      ("Find the plug and pull it", "Congestion Drains Away", "There Really Was a Plug"),
    ],
  ),
  story("Eel Blackout", "The electric eels are working to rule, and the deep end has gone dark.", [
    ("Advise an early night", "Spawning Up 400%", "Something Down There Prefers the Dark"),
    (
      "Hire anglerfish as streetlamps",
      "Streets Bright and Oddly Alluring",
      "Streetlamps Eat Pedestrians",
    ),
    (
      "Tap the Atlantic cable",
      "Free Power, Plus Cat Pictures",
      "Kingdom Exposed to Comments Section",
    ),
  ]),
  story("Salmon Exodus", "The salmon are all leaving upstream. They say it is nothing you did.", [
    ("Hold exit interviews", "Salmon Just Wanted to Be Asked", "It Was Something King Did"),
    ("Turn the signposts around", "Salmon Arrive Home, Puzzled", "Salmon Spawn in Throne Room"),
    ("Outsource the border to bears", "Emigration Falls to Zero", "Bears Learn to Dive"),
  ]),
  story(
    "Damp Report",
    "A leaked report says that the government has known about the damp for years.",
    [
      ("Promise to look into it", "Public Finds Report Too Dry to Read", "Damp Worse Than Feared"),
      ("Issue every home a sponge", "Homes Feel Drier, Says Poll", "Sponges Were Citizens"),
      ("Deny that water exists", "“What Water?” Ask Fish", "Bubble Seen"),
    ],
  ),
]

const food: List<Story> = [
  story("Krill Shortage", "A visiting whale yawned, and the winter reserves are gone.", [
    ("Publish a leaflet on dieting", "Leaflet Nourishing", "Leaflet Shows King at Banquet"),
    ("Tickle the whale", "Reserves Returned, Lightly Used", "Reserves Returned by Wrong End"),
    (
      "Declare the whale to be food",
      "Dinner Sorted Until 2090",
      "Whale Declines, Sits on Ministry",
    ),
  ]),
  story(
    "School Dinner Mix-Up",
    "You promised school dinners, sire. The schools have just learned what you meant.",
    [
      ("Blame a typing error", "Sardines Accept Apology in Unison", "Menu Leaked, With Names"),
      ("Actually feed them", "Pupils Plump and Grateful", "Parents Ask Why It’s All Stuffing"),
      ("Reduce class sizes", "Best Teacher Ratio in the Sea", "Inspector Among Those Reduced"),
    ],
  ),
  story(
    "Free Worm Craze",
    "Free worms are dangling all over town. Nobody who has tried one has complained.",
    [
      ("Require a warning label", "Youth Just Say No", "Label Inspectors Rise Suddenly"),
      (
        "Swap the worms for old boots",
        "Anglers Give Up, Take Up Golf",
        "Youth Now Hooked on Boots",
      ),
      ("Pull back, hard", "Kingdom Lands 200-Pound Dentist", "Boat Delivered to Orphanage Roof"),
    ],
  ),
  story(
    "Fish Finger Inquiry",
    "A box has been found marked “fish fingers.” The public wants to know whose.",
    [
      ("Point out that fish have none", "Public Checks, Is Reassured", "“Not Any More,” Say Cod"),
      (
        "Give the box a state funeral",
        "Nation Mourns the Unknown Portion",
        "Mourners Seen Chewing",
      ),
      ("Eat the evidence", "No Case to Answer", "Crumbs Found on Throne"),
    ],
  ),
  story("Jellyfish Glut", "We subsidized jellyfish by mistake, and now there are eleven billion.", [
    ("Let the matter drift", "Problem Now Norway’s", "Nation Sets"),
    ("Market them as dessert", "Pudding With a Tingle Sells Out", "Half of Stock Was Carrier Bags"),
    (
      "Give them all the vote",
      "Spineless Majority Backs King",
      "Jellyfish Elected Mayor of Everywhere",
    ),
  ]),
  story(
    "Vegetarian Movement",
    "The manatees are going door to door, saying that there is another way.",
    [
      ("Accept a pamphlet", "Manatees Leave, Eventually", "Manatees Now Come Every Tuesday"),
      ("Be seen eating kelp", "King Keeps Salad Down", "Otter Was Still in Kelp"),
      (
        "Rule that manatees are vegetables",
        "Court Gets Its Five a Day",
        "Vegetables March on Palace",
      ),
    ],
  ),
]

const surface: List<Story> = [
  story(
    "Surfer Misunderstanding",
    "Somebody mistook a surfer for a seal. The bite is being described as regal.",
    [
      ("Return the leg with a card", "Surfer “Totally Fine With It”", "Wrong Leg"),
      ("Blame the dolphins", "Dolphins’ Smirk Finally Explained", "Dolphins Have Better Lawyers"),
      ("Go back for the witness", "No Complaint Received", "They Got a Bigger Boat"),
    ],
  ),
  story(
    "Documentary Crisis",
    "A film crew has arrived, and an elderly man is whispering about your private life.",
    [
      ("Act natural", "King Called “Misunderstood”", "King Acts Natural, Viewers Warned"),
      ("Demand different music", "King Delightful With Ukulele", "It’s the Two Notes Again"),
      ("Offer them the inside story", "Interior Footage Wins Award", "National Treasure Eaten"),
    ],
  ),
  story(
    "Duck Armada",
    "Twenty-eight thousand rubber ducks have entered our waters. They will not stop smiling.",
    [
      ("Smile back", "Ducks Pass in Good Humor", "Smile Empties Six Beaches"),
      ("Send an ambassador", "Ducks Nod Along to All Demands", "Ambassador Outwitted"),
      ("Attack from below", "Famous Victory, No Shots Returned", "King Now Squeaks"),
    ],
  ),
  story("Oil Spill", "The humans have sent us a great deal of oil. There was no note.", [
    ("Send a thank-you letter", "Humans Shamed Into Cleanup", "Humans Send More"),
    (
      "Mop it up with penguins",
      "Sea Clean, Penguins Get Sweaters",
      "Penguins Now Too Slippery to Recall",
    ),
    (
      "Announce that we have oil",
      "Kingdom Awarded World Cup",
      "Kingdom to Be Liberated on Thursday",
    ),
  ]),
  story(
    "Cage Summit",
    "A human delegation has come down in a cage. Protocol is unclear on how to open it.",
    [
      ("Pose for photographs", "Summit Rated Five Stars", "King Upstaged by Passing Turtle"),
      ("Campaign for their release", "King Wins Humanitarian Prize", "Freed Humans Fail to Thrive"),
      ("Treat it as a lunchbox", "Talks Frank and Filling", "Head of State Stuck in Bars"),
    ],
  ),
  story(
    "Trawler Treaty",
    "A trawler is offering our citizens free travel. It calls this a net benefit.",
    [
      ("Ask to see the small print", "Citizens Escape Through Loophole", "Small Print Is a Recipe"),
      ("Have everyone swim down", "Trawler Joins Kingdom", "Flounder Unsure Which Way Is Down"),
      (
        "Book seats for the Opposition",
        "Opposition Now Available in Brine",
        "Opposition Thrown Back, Furious",
      ),
    ],
  ),
]
