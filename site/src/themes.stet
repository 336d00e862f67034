// The words that sheep are built from. They're everyday ones, so that they can be guessed.
//
// A sheep's number decides its words, so any change here gives every number a different sheep.

pub data Theme { title: Text, words: Text }

pub const all: List<Theme> = [
  Theme {
    title: "On the farm",
    words: """
      barn gate goat calf pony mule crop seed corn hens
      field fence straw horse wheat goose churn dairy acres bales
      stable trough meadow piglet plough donkey barley cattle farmer turkey
      tractor harvest pasture rooster orchard paddock chicken hayloft granary poultry
      """,
  },
  Theme {
    title: "The knitting basket",
    words: """
      yarn knit purl loom wool sock darn spin felt knot
      skein scarf shawl weave cable tweed twist glove plaid loops
      needle stitch mitten bobbin thread jumper button tassel mohair beanie
      sweater blanket spindle crochet pattern thimble stripes ribbing worsted textile
      """,
  },
  Theme {
    title: "At the seaside",
    words: """
      sand wave tide crab gull surf pier dune kelp reef
      shell beach coral spade towel cliff shore whale ocean yacht
      bucket pebble anchor island oyster limpet lagoon breeze shrimp paddle
      seaweed lobster dolphin parasol snorkel mermaid octopus sunburn sandals pelican
      """,
  },
  Theme {
    title: "In the bakery",
    words: """
      loaf cake tart oven roll buns salt milk eggs rise
      dough flour yeast crust scone bagel icing sugar whisk crumb
      butter muffin pastry cookie sponge batter waffle ginger raisin almond
      biscuit brownie pretzel custard cupcake vanilla crumpet pancake strudel caramel
      """,
  },
  Theme {
    title: "Whatever the weather",
    words: """
      rain snow wind hail mist gale gust thaw warm damp
      cloud storm frost sleet sunny humid flood foggy chill slush
      breeze shower puddle icicle squall flurry stormy frozen deluge winter
      thunder drizzle rainbow tornado monsoon drought cyclone climate tempest typhoon
      """,
  },
  Theme {
    title: "In the garden",
    words: """
      rose lawn weed rake soil bulb fern leaf pond shed
      tulip daisy hedge spade petal poppy thorn mulch snail bloom
      flower trowel carrot violet sprout radish beetle pollen shears orchid
      compost blossom trellis lettuce pumpkin rhubarb parsley jasmine spinach sapling
      """,
  },
  Theme {
    title: "Strike up the band",
    words: """
      drum harp tuba oboe song tune note beat horn jazz
      piano flute cello banjo chord tempo choir organ waltz bugle
      violin guitar melody rhythm fiddle chorus cymbal ballad encore octave
      trumpet harmony bassoon concert ukulele lullaby quartet soprano piccolo bagpipe
      """,
  },
  Theme {
    title: "The night sky",
    words: """
      moon star nova dark dusk glow halo ring void axis
      comet orbit lunar solar space probe alien earth phase dwarf
      planet galaxy meteor rocket nebula crater cosmos aurora zodiac pulsar
      eclipse gravity shuttle stellar twinkle horizon equinox capsule cluster mission
      """,
  },
  Theme {
    title: "A walk in the woods",
    words: """
      pine moss bark deer twig nest root path wren toad
      acorn birch maple trail brook glade robin cedar berry stump
      badger branch willow rabbit forest canopy lichen walnut beaver spruce
      bramble thicket bracken foliage conifer sparrow hemlock antlers juniper raccoon
      """,
  },
  Theme {
    title: "Market day",
    words: """
      pear plum leek lime kale bean cart coin figs beet
      apple lemon melon peach onion grape mango stall honey olive
      cherry tomato basket cheese potato turnip pepper banana garlic orange
      apricot cabbage bargain avocado parsnip coconut sausage pickles mustard chutney
      """,
  },
  Theme {
    title: "Once upon a time",
    words: """
      king wand wish frog ogre tale cape moat wolf hero
      queen witch giant crown spell tower troll fairy quest sword
      castle dragon wizard prince knight potion goblin mirror palace throne
      unicorn kingdom slipper monster lantern griffin dungeon cottage phoenix enchant
      """,
  },
  Theme {
    title: "On safari",
    words: """
      lion herd tusk mane roar paws tent ibis lynx prey
      zebra hippo rhino hyena cobra camel lemur eagle pride tiger
      monkey baboon jackal jungle python lizard parrot impala jaguar tracks
      giraffe leopard cheetah ostrich gazelle buffalo meerkat gorilla warthog vulture
      """,
  },
]
