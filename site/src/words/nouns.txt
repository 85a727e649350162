abbey abbot ability abode abscess absence abyss academy accent accident account ace acid acorn acre
acrobat action activity actor actress adder addict addition adult adverb affair agency agenda agent
agreement airport aisle album alcove alibi alien alley alloy almond alphabet altar amateur ambition
amoeba ampere amulet anagram ancestor anemone angel angler animal ankle annex ant antelope antenna
anthem antique antler anvil ape aphid apology app apple apricot apron aquarium arbor arc arcade arch
archer area arena argument armada armor army aroma array arrow arsenal art artery article artist ash
asp aspect aspen assassin assessor asset aster asteroid athlete atlas atom attic auction audience
auger aunt aura author auto autumn avatar avenue avocado axe axle babe baboon baby background
backpack bacon badge badger bagel baker bakery balcony bale ball ballad ballerina ballet balloon
ballot balm bamboo banana bandage bandit banjo banker banner banquet banter barb barber bard barge
barn baron barrel barrier basement basin basket bass bassoon baste batch bath bathtub baton battery
bauble bay bazaar beach beacon bead beagle beak beaker bean bear beard beast beau beauty beaver bed
bedroom bee beech beehive beer beet beetle beggar beginner bell belle belly belt bench bend benefit
beret berry berth bet bevel bib bible bicycle bid bikini bile bill billion bin binder birch bird
birth birthday biscuit bishop bit bite blade blanket blazer blender blight blimp blip blister
blizzard blob bloc blotch blouse blow boar bobbin body bog boiler bonbon bone bonnet bonus boon
booster booth bosom boss bottom bough boulder bounty bouquet bout bower boy bra brace bracelet
bracket brad brain bran brass brat bread break breakfast breath breed breeze brick bride bridge
bridle brig brigade brim brine brisket broker brooch brook broom broth brother brow brownie brunch
bubble bucket bud buddy budget buff buffer buffet buffoon bugle builder building bulb bull bulldog
bullet bully bumper bun bunch bungalow bunk bunker bunny buoy burden burger burglar burr burrow
burst bus bush bust butcher butler butter butterfly button buyer byte cab cabbage cabin cabinet
cable cache cactus cad caddy cadet cafe cairn cake calendar caller cam camel cameo camera camper
campus canal canary cancer candle candy cane canister cannon canoe canopy cant canteen canto canvas
canyon cape caper capital capsule captain car caramel carat caravan carbon card cardinal career
caribou carnival carol carp carpet carriage carrier carrot carton cartoon cascade case cashew casino
cask casket cassette cast caste castle cat catalog catch category cave cavern cay cedar cell cellar
cellist cello cement cent center centre century cereal ceremony chain chair chalk challenge chamber
champ champion chance channel chap chapel chapter character chariot charity charter chasm chateau
cheek cheese cheetah chef cherry chest chick chicken chief chimney chimp chin chipmunk chisel chive
chocolate choice choir chord chore chorus chum chunk church chute cicada cider cigar cinder cinema
cipher circuit circus cistern citadel citizen city clam clan class classic clause claw clay cleaner
cleat clef cleft clerk client cliff climate climber clinic clique cloak clock clod closet closure
clot cloth cloud clove clover clown clue cluster coal cob cobra cocoa coconut cocoon cod coffee
coffin cog coin cola cold collage collar college colon colony colt column coma comedy comet comic
comma command committee community company compass computer concept concert condition condo condor
cone console consumer container content contest context continent contract convoy cookie cooler coot
cop copper copse coral cord core cork corn corner cornet corpse corral corridor corset cosmetic cost
costume cot cote cottage cotton cougar council counter country county coup couple coupon course
cousin cove cow coward cowboy coyote crab cracker cradle craft crag crane crate crater crayon cream
creation creator creature creed creek creep crepe crescent crest crevice crew crib cricket crime
critic crock crocus crone crony crook crouton crow crumb crust crutch crystal cub cube cubicle
cucumber cuff culprit cult culture cup cupboard cupcake cur curd curl current curry cursor curtain
cushion custom customer cut cutter cyclist cyclone cylinder cymbal cyst dad daddy dagger dairy daisy
dale dam dame dancer danger dart daughter dawn day deadline deal dealer dean death debit debt decade
decision deck decoy deed defect degree deity delay deletion deli delivery dell delta demo demon den
dent dentist depot depth desk dessert detail device devil dew diagram diamond diaper diary digit
dilemma dime dimple diner dingo dinner dinosaur dint diode diploma dipper direction director dirge
dirt disaster disc disco discus disease dish disk distance district ditch diva diver division doctor
document dodo doe dog dogma doll dollar dolly dolphin dolt domain dome donkey donor donut doodle
door doorway dope dorm dory dose dough dove dozen draft dragon dragonfly drain dram drama draw
drawer dresser drink drive driver drizzle drone droplet drought drummer dryer duchess duck duckling
duct dud dude due duel duet duke dune dungeon duo duration duty duvet dwarf dynamo eagle ear earl
earring earth easel eater eclipse economy eddy edict edition editor eel effect effort egg ego egret
eland elbow elder election element elephant elevator elixir elk elm embassy ember emblem emerald
emotion emperor empire employer empress emu enemy energy engine engineer ensign entity entrance
entry envelope epic episode equation era eraser errand error essay essence estate ester ether ethic
eve evening event evil exam example exception excess exercise experience expert extension eyebrow
fable fabric facet fact factor factory fad failure fairway fairy faith falcon fall family fang
fantasy farmer fashion father fault fawn feast feat feather feature fee feed feeling fellow felon
female fender fern ferret ferry festival fever fiasco fiber fiction fief field fiend fig fight
figure fillet filter fin final finale finch finger fir firefly firm fist fixture flag flagon flake
flame flamingo flank flannel flask flat flaw flea fleck fleece fleet flight flipper flock floor
florist flour flower flu fluid flurry flute fly foal foe fog foible folder folk folly font food fool
footstep foray forest format formula fort forte fortress fortune forum fossil fountain fowl fox
foyer fraction fragment frame fraud fray freak freezer fridge friend frill fringe frisbee fritter
frock frog frond front frost fruit fudge function fund funeral funnel fur furnace furrow fury future
gable gadget gag gait gal gala galaxy gale gallery galley gallon game gamer gander gang gap garage
garden gardener garlic garment garnet gas gash gasket gate gateway gaucho gazelle gear gecko geek
gel gem gender gene genie genre gent germ geyser ghost giant gibbon gift gill gin ginger giraffe
girdle girl gist gizmo glacier glade gland glass glen glider glitch glob globe glory glove gnat
gnome gnu goal goat goblet goblin god goddess gold golf gong goon gopher gorge gorilla gospel gourd
governor gown grace grain gram granny grape graph grass grave gravel gravy green grid grief grill
grit grocer grocery groom groove grotto ground grove grub grudge guest guild guise guitar gulf gull
gully gum gun guppy guru gusset gust gut gutter guy gym habit habitat haddock hag hair hall hallway
halo halter ham hamlet hammer hammock hamper hamster handbag handler hanger harbor hare harp hart
harvest hat hatchet hatter haven hawk hay hazard haze hazel headache header health heart hearth
heater heath heaven hedge hedgehog heel height heir heist hell hello helm helmet helper hem hen herb
hermit heroine heron herring hex highway hiker hill hilt hinge hip hippo hiss history hit hive hoax
hobbit hobby hobo hock hoe hog hold holder hole holiday holly home honey hood hoop horizon horn
hornet horror horse hose hospital hostage hostel hostess hotel hound hour hovel hub hue hulk hull
human hump hunch hundred hunk hunter hurricane husband husk hut hyena hymn iceberg icicle icon idea
ideal identity idiom idol igloo iguana illness illusion image imam imp inch incident income index
industry infant ingot ink inkling inlet inmate inn inning input insect inside insight instance
instant instinct instrument integer intern interval ion iris island isle issue item ivy jackal
jacket jade jaguar jail janitor jar jaunt jaw jay jean jeep jelly jester jet jetty jewel jig jigsaw
jinx job jockey joint joist joker jolt journal journey jowl joy jug juice jumper jungle junk juror
jury kangaroo kayak kebab keel keeper keg kennel kerb kernel kettle key keyboard kid kidney killer
kiln kilo kilt kind king kingdom kiosk kipper kit kitchen kite kitten kitty kiwi knack knee knight
knob knoll knuckle koala lab lace lad ladder ladle lady ladybug lagoon lair lake lama lamb lamp
lance landing lane language lantern lapel laptop lard larder lark laser lass lasso latch lathe latte
lattice launcher laurel lava law lawn lawyer layer layout lead leader leaflet league lecture ledge
leech leek leg legend legion lemon lemonade lemur length lens lentil leopard lesson letter lettuce
lever liar library license lid lie lien lifetime lifter lighter lily limb lime limo linen liner lion
lip liquid listener liter litre liver lizard llama lobby lobe lobster local location locker locket
locust lode loft login logo lollipop loo loom loon loop lord lorry loser loss lot lotion lottery
lotus lounge lout lover lug lullaby lump lunch lung lute luxury lyre lyric macaw mace machine madam
magazine magician magnet magpie maid maker male mall mallard mallet malt mama mammal mammoth manager
mandolin mane manger mango manner manor mansion mantle manual maple marble mare margin marine marker
market marlin marmot marsh mascot mason mass massage mast mat mate material math matter mattress
maxim mayor maze meadow meal meaning meat medal medic medicine medley meeting melody melon member
memo memory menace mentor menu merchant mercy merit mermaid mesa mesh message metal meteor meter
method metre metro microbe middle midge migrant mil mile mill miller million mime miner mineral
minister mink minnow minor mint minute miracle mirror miser missile mission mist mistake mite miter
mitt mitten mixer mixture moat mob mobile mocha mod mode model modem module molar mold mole molecule
mom moment money monitor monk monkey monocle monsoon monster month monument mood moon moor moped
moral morning morsel mosaic mosque moss mote motel moth mother motif motion motor motto mound
mountain mouth movie mower muff muffin muffler mug mule mum mummy mural muscle muse museum mushroom
music mussel mustard mutt muzzle mystery myth naan nacho nanny nape napkin nation native nature
navel navy neck necklace nectar needle neighbor nephew nerd nerve nettle network newspaper newt nib
niche nickel niece night nightmare nine ninja nit node noise nomad noodle nook noon noose norm nose
nostril notebook notion noun novel nozzle nuance nugget nun nursery nut nutmeg nylon nymph oaf oak
oar oat oath oboe obstacle occasion ocean octave octopus odd ode odor office officer ogre ohm oldie
olive omelet omelette omen one onion opal opener opera operation operator opinion opossum opponent
option opus oracle orange orb orca orchard orchestra orchid ordeal ore organ origin oriole ornament
orphan osprey ostrich otter ounce outfit outlet outline outpost output oval oven owl owner oyster
package pact paddock padre page pagoda pail pain painter pal palace palette pall pallet palm pancake
panda pane panel pang pansy panther pantry papa paper parachute parade paragraph parasol parcel
parent parka parlor parrot parson partner party passage passenger passion passport password pasta
pastel pastor pastry pasture pasty pate patent path pathway patient patio patron pattern patty
pauper pavement paw pawn payment pea peach peacock peak peanut pear pearl peasant peat pebble pecan
pedestal peer peg pelican pellet pelt pen penalty pencil pendant penguin pennant penny pension peon
peony pepper percent perfume peril period perk person pest pestle pet petal petition petrel pew
phase pheasant photo phrase piano pickaxe pickle picnic picture pie piece pier pig pigeon piglet
pigment pike pilgrim pill pillar pillow pilot pimple pine pineapple pink pinnacle pint pinto pip
piper pirate pistol piston pit pita pitcher pixel pixie pizza plaid plain plane planet plank plaque
plaster plastic plate platform platter player plaza plea pleasure plight plinth ploy plum plumber
plume plus pocket pod poem poet pointer poison poker pole policy polka polo poncho pond pony poodle
pool pope poppy porch pore port portal porter portion portrait position posse possum postcard poster
posture posy pot potion potluck potter pouch power practice prairie prank prawn prayer presence
president pressure pretzel price pride priest primer prince princess printer priority prism prison
prisoner prize pro problem producer product professor profile program prong proof prop property
prophet prose protein protocol proton proverb province prow prude pub puck pudding puddle puffin
pulley pulp pulse puma pumpkin pun punk pup pupil puppet puppy purchase puree purpose purse puzzle
pylon pyramid python quail quake quarrel quarry quart quarter queen query quest quill quilt quip
quirk quota rabbi rabbit raccoon racer rack racket radar radiator radio radish raft rafter rag rage
rail rainbow raisin ranch ranger rapid rapier raptor rascal rash rasher raspberry rat ratio rave
raven ravine ray razor reaction reader realm ream rebate rebel receipt receiver recess recipe
recital rector red reed reef referee reference regime region rein relation relay relic religion
remedy reminder remnant rental rep reptile republic request resident resin resister resort resource
response restaurant retainer retina revenue rhino rhythm rib ribbon rice riddle ride rider ridge
rifle rift rim rind ring ringlet rink rise rite ritual rival river rivet roach road roast roaster
robber robe robin robot rocket rod rodent rodeo roe rogue role roller roof rook room rooster rosary
rose rosebud roster rotor rotunda rout route routine rover rubber ruby rudder rudiment ruff rug
ruler rum rumor rump run rune rung runner runt runway ruse rut rye saber sabre sac saddle saga sage
sailor saint sake salad salary sale salmon salon saloon salsa sample sandal sandwich sap sapling
sardine sari sash satchel satellite satin satire sauce saucer sauna sausage saver saw scab scale
scallop scalp scamp scandal scarf scene scent scheme scholar school science scientist scone scooter
scope scorpion screen scribe script scroll scuff scull sculptor sea seagull seam seashell season
second secret sect section sector sedan sedge segment seller seminar senate senator sender senior
sensor sentence sentry sequel sequence serf serial serif sermon serpent serum servant server service
session set setter setting settler seven sewer shack shaft shake shale sham shaman shank shard shark
shawl sheath shed sheen sheet shell shelter sherbet sheriff shield shim shin shiner shingle shirt
shoal shoe shoot shopper shore short shortcut shot shoulder shovel show shower shrew shrimp shrine
shroud shrub shutter shuttle sickle sidle siege sieve sight silhouette silk sill silo silt silver
sinew singer single sink sinner sinus sir sire siren sister sitar site sitter situation six size
skater skein skeleton skier skiff skill skillet skipper skirt skit skull skunk sky slab slat slate
slaw sled sleeper sleet sleeve sleigh sleuth slide slider slime sling slipper slit sliver slob
slogan sloop slope slot sloth slough slug slum smock smoothie snack snail snake snapper snare
sneaker snippet snob snore snout snowball soccer society sock socket sod soda sofa soil soldier sole
solid solo solution solvent son sonata song sonnet soot soprano sorbet sore sorrow sorter soul soup
source spa spade spaniel spar sparrow spasm spat spatula speaker spear spec speck spectator speech
speed sphere spice spider spigot spike spin spinach spindle spine spinner spire spirit spleen splint
splinter split spoke sponge sponsor spool spoon spore sport spouse spout sprat spread spree sprig
spring sprite sprout spruce spud squad squall square squib squid squire squirrel stable stadium
staff stag stair stake stall stallion stance stand standard stanza staple stapler starch starter
statement station statue stave steak steamer steed steel steeple stench stencil stereo stern steward
stick sticker stile sting stint stitch stoat stocking stoker stone stool stopper stork storm story
stove strain strait strand stranger strategy straw strawberry stream street strength stressor stride
strike string stripe stroke structure strut stub stud student studio stump stunt stutter sty stye
style sub subject substance suburb success sugar suitcase suite sultan summary summer summit sun
sunbeam sundae sunflower sunrise sunset supper surface surfer surgeon survey suspense swab swamp
swan swarm swatch sweater sweep sweet swim swimmer swing sword syllable symbol syrup system tab
tabby table tablet taco tactic tadpole tail tailor tale talent talker talon tamer tang tangent tango
tank tanker tanner tapestry tapir tar tariff tarot tarp tart tartan task tassel taster tatter tavern
taxi tea teacher teacup teal team teapot tear teardrop teaser teaspoon teat tee teen teepee
telephone telescope teller temper tempest temple tempo ten tenant tendon tendril tenet tenner tennis
tenor tension tent tentacle tenth tenure term terminal termite tern terrace terrapin terrier
territory terror tester text textile texture thane thatch theater theatre theft theme theory
thesaurus thicket thigh thimble thing third thirst thistle thong thorn thousand thread threat three
thriller throat throne throw thrush thud thug thumb thunder thyme tiara tic ticket tide tier tiger
tightrope tile tiller timber timer tin tine tinge tinsel tint tipi tirade tissue titan title titter
toad toaster toddler toe toffee toga toil toilet token toll tom tomb tome ton tone toner tong tongue
tonic tool toothpick topaz topic topper topping torch torrent torso tort tortoise tot tote totem
toucan tourist towel tower town toxin toy tracer tract tractor trader tradition tragedy trailer
trainer trait traitor tram trance traveler trawler tray tread treadle treasure treaty treble tree
trellis tremor trench trend tress trestle trial triangle tribe tribute trifle trill trinket trio
tripod troll trolley trombone troop trooper trope trophy tropic trotter trough trouser trout trowel
truant truce truck trumpet trunk truss truth tsar tub tuba tube tuber tuft tulip tumbler tummy tuna
tundra tuner tunic tunnel turbine turbo tureen turf turkey turnip turret turtle tusk tussle tutor
tutu twang tweed twig twin twister two tycoon typo tyrant tyre udder ulcer umbrella umpire uncle
unicorn uniform union unit universe urchin urn usage user utensil vacation vaccine vacuum vale valet
valley valve vampire van vane vanilla vapor variable variant variety vase vat vault vegetable
vehicle veil vein velvet vendor venom venue verb verse version vessel vest vet veteran vial vicar
vice victim victory video vigil villa village villain vine vinegar viola violet violin viper virtue
virus visa vision visitor visor vista vixen voice volcano volt volume voter vowel voyage vulture wad
wafer waffle wage wagon waif waist waiter waitress walker wall wallet walnut walrus wand war ward
warden wardrobe warehouse warning warrior wart washer wasp watcher waterfall watt way weapon weasel
weather weaver web wedding week weekend weevil weight well welt west wetland whale wheat whiff whim
whirlpool whisker white wick wicket widow width wig willow win wind window wine wing winner winter
wisp witch wizard wok womb wombat wood woodland wool word worker workshop world worm wrapper wreath
wren wretch wrist writer yacht yak yam yard yarn year yeast yellow yen yeti yogurt yoke yolk youth
yurt zealot zebra zenith zeppelin zero zinc zinnia zipper zone zoo
