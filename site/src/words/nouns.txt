ace acid acorn acre actor adult agent aisle album alien alley almond altar amoeba angel animal ankle
ant anthem antler anvil ape apple apron arc area arena army arrow art artist ash aspect asset atlas
atom attic aunt author auto avenue axe axle babe baby bacon badge badger bagel baker bakery bale
ballad ballet balloon ballot balm bamboo banana bandit banjo banner barb bard barge barn baron
barrel basin basket bass bath baton bay beach beacon bead beagle beak bean bear beard beast beauty
beaver bed bee beech beer beet beetle beggar bell belly belt bench bend beret berry bet bib bible
bid bill bin birch bird birth biscuit bishop bit bite blade blanket blob bloc blouse blow boar body
bog boiler bone bonnet bonus booth boss bottom bough boulder boy bra bracket brain bran brass brat
bread break breath breed breeze brick bride bridge brim brine brook broom broth brother brow bucket
bud buddy budget buffet bugle bulb bull bullet bully bun bunch bunk bunny buoy burger burrow burst
bus bush butler butter button buyer byte cab cabbage cabin cable cadet cafe cake camel cameo camera
camper canal candle candy cane cannon canoe canyon cape caper captain car carat card career carol
carp carpet carrot carton cartoon case cask cast castle cat catch cave cavern cedar cell cellar
cello cent center centre cereal chain chair chalk chamber champ channel chap chapel chapter chasm
cheek cheese chef cherry chest chick chicken chief chimp chin chisel chive choice choir chord chore
chorus chum chunk church chute cider cigar cinder cinema circus city clam clan class clause claw
clay cleat clerk client cliff clinic cloak clock clod closet clot cloth cloud clove clover clown
clue cluster coal cob cobra cocoa cocoon cod coffee cog coin cola cold collar colon colony colt
column coma comedy comet comic cone contest cookie cooler cop copper coral cord core cork corn
corner corpse cost costume cot cottage cotton country county couple course cousin cove cow crab
cracker cradle craft crag crane crate crater crayon cream creature creed creek creep crepe crest
crew crib cricket crime critic crook crow crumb crust crutch cub cube cuff cult cup curd curl curry
curtain cushion custom cut dad daddy daisy dale dam dame dancer danger dart dawn day deal dealer
dean death debt decade deck deed degree deity deli delta demo demon den dentist depot depth desk
dessert detail device devil dew diary digit dime diner dinner diode dirt disc disco dish disk ditch
diva diver doctor doe dog doll dollar dolphin dome donkey donor donut doodle door dorm dose dough
dove dozen draft dragon drain drama draw drawer dresser drink drive driver drone duck duct dud dude
due duel duet duke dune duo duty dwarf eagle ear earl earth easel eater editor eel effect effort egg
ego egret elbow elder element elk elm ember emblem empire emu enemy energy engine entry epic era
errand error essay estate eve evening event evil exam example expert fable fabric fact factor fad
fairy faith falcon fall family fang farmer father fault fawn feast feat feather fee feed fellow
felon female fern ferret ferry fever fiber field fiend fig fight figure filter fin final finch
finger fir firm fist flag flake flame flank flask flat flaw flea fleet flight flock floor flour
flower flu fluid flute fly foal foe fog folder folk font food fool forest fort forum fossil fowl fox
frame fraud freak friend frill fringe frog front frost fruit fudge fund fur fury future gadget gag
gait gal gala galaxy gale gallon game gang gap garage garden garlic gas gate gear gecko geek gel gem
gender gene genie genre gent germ ghost giant gift gill gin ginger girl gist glade gland glass glen
globe glory glove gnat gnome gnu goal goat goblet goblin god gold golf gong goon gorge gown grace
grain gram grape graph grass grave gravel gravy green grid grief grill grit groom groove ground
grove grub guest guild guitar gulf gull gum gun guru gust gut gutter guy gym habit hag hair hall
halo ham hamlet hammer hamper hamster hare harp harvest hat haven hawk hay haze hazel health heart
hearth heater heath heaven hedge heel height heir hell hello helm helmet helper hem hen herb hermit
heron highway hill hilt hinge hip hippo history hit hive hoax hobby hoe hog hold hole holiday holly
home honey hood hoop horn hornet horror horse hose hospital hostel hotel hound hour hub hue hulk
hull human hump hunch hunk hunter husband husk hut hyena hymn icicle icon idea ideal idiom idol
igloo image imp inch income index infant ink inlet inmate inn input insect inside instant intern ion
iris island isle issue item ivy jacket jade jail jar jaw jay jean jeep jelly jet jewel jig job joint
joker jolt journal journey joy jug juice jungle junk juror jury kayak keel keeper keg kennel kernel
kettle key kid kidney killer kiln kilo kilt kind king kit kitchen kite kitten kitty kiwi knack knee
knight knob koala lab lace lad ladder ladle lady lagoon lair lake lama lamb lamp lance lane lantern
lapel laptop lard lark laser lass latch lathe latte laurel lava law lawn lawyer layer lead leader
league ledge leech leek leg legend lemon lemur length lens lentil leopard lesson letter lettuce
lever liar library lid lie lifter lily limb lime linen liner lion lip liquid liter litre liver
lizard llama lobby lobe lobster local locker locket locust loft logo loom loon loop lord lorry loser
loss lot lotion lotus lounge lout lover lump lunch lung lute lyre lyric mace machine madam magnet
magpie maid maker male mall mallet malt mama mammal mane manner manor mantle maple marble mare
margin marine market marsh mascot mason mass mast mat mate math matter mayor maze meadow meal meat
medal medic melody melon member memo memory menu mercy merit mesa mesh metal meteor meter method
metre metro middle mile mill miller mime miner mineral mink minor mint minute miracle mirror miser
missile mission mist mistake mite mitt mitten moat mob mode model modem molar mold mole mom moment
money monk monkey monster month mood moon moor moped moral morning morsel moss motel moth mother
motion motor mound mountain mouth movie muffin mug mule mum mummy mural muscle muse museum music
mussel mustard mutt myth nanny napkin nation native nature navel navy neck nectar needle nephew nerd
nerve nettle newt nib niche nickel niece night nine noise nomad noodle nook noon noose norm nose
notion noun novel nun nut nylon oaf oak oar oat oath ocean octave odd ode odor office ogre olive
omen one onion opal opener opera option orange orb orca orchard orchid ore organ origin ostrich
otter ounce outlet oval oven owl owner oyster pact page pail pain painter pal palace palm pancake
panda pane panel pang pansy panther pantry papa paper parade parcel parent parrot parson party
passage pasta pastel pastor pastry path patient patio patron pattern paw pawn pea peach peak peanut
pear pearl peasant peat pebble pecan peer peg pelt pen pencil penny peony pepper peril period perk
person pest pet petal pew phase phrase piano pickle picnic picture pie piece pier pig pigeon piglet
pike pill pillar pillow pilot pine pink pint pip piper pirate pistol piston pit pita pitcher pixel
pizza plain plane planet plank plaster plastic plate platter player plaza plea plight plum plume
plus pocket pod poem poet poison poker pole policy polo pond pony poodle pool pope poppy porch pore
port portal porter poster pot potion potter pouch power prairie prank prawn prayer price pride
priest prince printer prism prison prize pro problem prong proof prop prose proton prude pub pudding
puddle pulley pulp pulse puma pumpkin pun punk pup pupil puppet puppy purse puzzle pyramid quail
quake quart quarter queen query quest quill quilt quirk quota rabbit racer rack racket radar radio
radish raft rafter rag rage rail raisin ranch ranger rapid rascal rash rat ratio raven ravine ray
razor reader realm rebel recess recipe red reed reef region rein relic remedy rental reptile resin
resort retina rhino rhythm rib ribbon rice riddle ride rider ridge rifle rift rim rind ring rink
rise rite ritual rival river roach road robber robe robin robot rocket rod rodent rodeo roe rogue
role roller roof rook room rooster rose roster rotor route rover rubber ruby rudder rug ruler rum
rumor rump run rune rung runner runt ruse rut rye sac saddle saga sage sailor saint sake salad
salary sale salmon salon saloon salsa sandal sap sardine sari sash satin satire sauce saucer sauna
sausage saver saw scale scallop scalp scamp scarf scene scent scheme school science scone scope
screen script scroll sea seam season second secret sect sector sedan seller senate senator senior
sensor sentence sequel serf serial sermon serpent serum servant server session set setter settler
seven sewer shack shaft shake shale sham shank shard shark shawl shed sheen sheet shell shelter
shield shin shirt shoal shoe shoot shore short shot shoulder shovel show shower shrew shrimp shrine
shrub shutter sidle siege sieve sight silk sill silo silt silver singer single sink sinner sir sire
siren sister site sitter six size skater skill skillet skirt skit skull skunk sky slab slat slate
sled sleet sleeve sleigh slide slime sling slipper slit sliver slob slogan slope slot sloth slug
slum snack snail snake snare snob snout soccer sock sod soda sofa soil soldier sole solid solo son
song sonnet soot sore sorrow soul soup source spa spade spar sparrow spasm spat speaker spear speck
speech speed sphere spice spider spike spin spinach spine spire spirit spleen split spoke sponge
spool spoon spore sport spouse spout spread spree sprig spring sprite sprout spruce spud squad
square squid squire squirrel stable staff stag stair stake stall stance stand stanza staple starch
starter station statue stave steak steed steel steeple stench stereo stern stick sting stint stitch
stoat stone stool stork storm story stove strait strand stranger straw stream street strength stride
strike string stripe stroke stub stud student studio stump stunt sty style sub subject suburb sugar
suite sultan summer summit sun sundae sunrise sunset supper surface swamp swan swarm sweater sweep
sweet swim swing sword symbol syrup system tab table tablet taco tactic tail tailor tale talent
talon tang tank tar tarot tarp tart task tassel taxi tea teacher teacup teal team teapot tear teaser
teaspoon teat tee teen teller temper temple tempo ten tenant tendon tenet tennis tenor tent tenth
term termite tern terrace terrier terror tester text theater theatre theft theme theory thicket
thigh thimble thing third thirst thistle thorn thread threat three throat throne throw thud thug
thumb thunder thyme tiara tic ticket tide tier tiger tile timber timer tin tinsel tint tissue titan
title toad toaster toddler toe toffee toga toilet token toll tom tomb ton tone tong tongue tonic
tool topic torch torrent torso tort tortoise tot tote totem towel tower town toxin toy tract tractor
trader trailer trainer trait traitor tram trance tray tread treasure treaty tree trench trend tress
trial triangle tribe trio tripod troll troop trophy trough trouser trout trowel truce truck trumpet
trunk truth tsar tub tuba tube tuft tulip tummy tuna tunic tunnel turf turkey turnip turret turtle
tusk tutor tutu twig twin two tyrant tyre udder ulcer umpire uncle union unit urchin urn user
utensil vale valet valley valve van vane vapor vase vat vault veil vein velvet vendor venom venue
verb verse vessel vest vet vial vice victim video villa village vine vinegar viola violet violin
viper virtue virus visa vision visitor visor vista voice volt volume voter vowel voyage wafer waffle
wage wagon waist waiter walker wall wallet walnut walrus wand war ward warden warrior wart washer
wasp watt way weapon weasel weather web wedding week weight well west whale wheat whim whisker white
wick widow width wig willow win wind window wine wing winner winter witch wizard wok womb wood wool
word worker world worm wren wrist writer yacht yak yam yard yarn year yeast yellow yoke yolk youth
zebra zero zinc zipper zone zoo
