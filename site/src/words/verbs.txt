abuse accept accuse ache act adapt add adjust admire adopt adore adorn advise affect afford age
agree aid ail aim air alarm alert align allow alter amaze amble amend amount amuse anchor anger
angle annoy answer appeal appear apply argue arm arrange arrest arrive ascend ask assert assess
assist assume assure atone attach attack attain attempt attend attest attract audit avert avoid
await award awe babble back bail bait bake balance band bang bank bare bark base bash bask baste
bathe batter battle bawl beam beep behave belch believe belong berate betray bike blame blare blast
blaze bleach bleat blend bless blind blink bloat block bloom blurt blush board boast boat boil bolt
bomb bond boo book boom boost boot border bore borrow bother bottle bounce bow bowl box brace braid
brake branch brand brave brawl bray breathe brew bribe brief broil brood browse bruise brush bubble
buck buckle budge bulge bump bundle burn burp bury bust buzz cackle cage call calm camp care caress
carry cart carve cash cater cause cease cede change chant charge charm chart chase cheat check cheer
chew chide chill chime chirp choke chomp chuck churn circle cite claim clamp clang clash clasp
clatter clean clear click climb clone close clump clutch coach coast coat coax code coil collect
color comb combine comfort comment compare compete complete compute connect consent consider consist
contain convert coo cook cool cope copy correct cough count court cover covet crack cramp crank
crash crave crawl creak crease create credit cringe croak croon cross crouch crowd crown cruise
crumble crunch crush cry cuddle cue cull cure curse curve cycle dabble damage damp dance dangle dare
darn dash date daze dazzle debate decay decide declare decline decode deem defeat defend define defy
delay delete delight deliver delve demand dent deny depart depend deposit derive descend describe
desert deserve design desire destroy detain detect detest develop dial dice die diet differ digest
dine direct discuss dislike dismiss display distort dive divide dock dodge dole doom dote doubt
douse down doze drape dread dream drench dress drift drill drool droop drown dry dull dump dunk dupe
dust dye earn ease ebb edge edit eject elate elect elope elude email embrace emerge employ empty
enable enact end endure engage enjoy enlist enrage ensure enter entice envy equal erase erect erode
err erupt escape escort esteem evade evolve exceed excite excuse exert exhale exile exist exit
expand expect explain explode explore export expose extend eye face fade fail faint fake falter fare
farm fast fasten favor fear fence fend fetch fiddle file fill film fine finish fire fish fix flail
flare flash flatten flatter flex flick flinch flirt float flood floss flow flush foam focus foil
fold follow force ford forge fork form foster foul found free fry fuel fumble fume fuse fuss gain
gallop gamble gape gasp gather gauge gaze giggle glance glare glaze gleam glean glide glint glisten
glitter gloat gloss glow glue gnaw gobble gore govern grade graft grant grasp grate graze grease
greet grieve gripe groan grope group growl grumble grunt guard guess guide gulp gush hack hail halt
halve hand handle happen harden harm hash hasten hatch hate haul haunt head heal heap heat heave
heed help herd hike hinder hint hire hiss hitch hoard hoist hone honk honor hook hoot hope host
house hover howl huddle huff hunt hurdle hurl hurry hush hustle ice idle ignite ignore imagine
imitate impact imply import impose impress improve incite include increase indent infect inform
inhale inherit inject injure insert insist inspect inspire install insult intend interest invade
invent invert invest invite irk iron irritate itch jeer jerk jest jingle join joke jostle judge
juggle jump kick kill kindle kiss knead knock label labor lack lament land lapse lash last laugh
launch leak lean leap learn lease leash leer lessen level lick lift light like limit limp line
linger link lisp list listen litter live load loan loathe locate lock lodge loiter loll long look
loosen loot lope love lower lull lumber lunge lurch lure lurk mail maim manage mangle march mark
marry mash mask master match mature maul measure meddle mellow melt mend mention meow merge mess mew
milk mince mind mine mingle miss mix moan mock moisten molt moo mope mount mourn move mow muddle
mull mumble munch murder murmur muster mute mutter nail name narrate narrow near need neigh nest
nestle nibble nick note notice nudge numb number nurse obey object oblige observe obtain occupy
offend offer ogle oil oink ooze open operate oppose opt orbit order orient oust owe own pace pack
paddle paint pair pale pamper pant parch pardon pare park parse part pass paste patch patter pause
pave peal peck pedal peddle peek peel peep perch perform perish persist pester phone pick pierce
pile pinch ping pipe pitch pity pivot place plait plant play plead please pleat pledge plow pluck
plunge ply poach point poise poke polish poll ponder pose possess post pounce pound pour pout powder
praise prance pray preach predict preen prepare present press pretend prevent prey prick prime print
probe proceed process produce profit project promise prompt propose protect protest prove provide
prowl prune pry puff pull pump punch punish punt purge purr pursue push quack quench question queue
quiet quiver quote race raid rain raise rake rally ramble ramp range rank rant rasp rate rattle rave
raze reach react reap rear reason recall recede receive recite reckon record recover reduce reek
reel reflect reform refresh refuse regard register regress reign reject relate relax relay release
relent relieve relish reload rely remain remark remember remind remove rename render renew rent
repair repeal repeat repent replace replay reply report rescue resent reserve reside resign resist
respect respond rest restart restate restore result resume retain retest retire retort retrace
retreat retry return reuse reveal revere reverse revert review revise revive revolt reward rhyme
rile rinse riot ripen ripple risk roam roar roast rock roll romp roost root rope rotate round rouse
rout rove row rue ruffle ruin rule rumble rush rust rustle sack sail salt salute sample sand sate
saunter save savor scald scare scatter scoff scold scoop scoot scorch score scorn scour scout scowl
scramble scrape scratch scream screech screw scurry seal sear search seat secure seed seem seep
seethe seize select sense serve settle sever sew shade shadow shame shape share sharpen shatter
shave shear shift shine shiver shock shoo shorten shout shove shriek shudder shuffle side sift sigh
sign signal silence simmer sizzle skate sketch skew ski slant slash slice slither slump slurp smack
smash smear smell smelt smile smirk smoke smooth smother snarl snatch sneak sneer sneeze sniff snipe
snoop snooze snore snort snow soak soap soar soften solve soothe sort sound sour sow space spank
spare spark sparkle spawn spell spew spill splash splice spoil sprain sprawl spray sprinkle sprint
spurn spurt spy squash squeak squeal squeeze squint squirt stack stage stagger stain stalk stamp
stare start startle starve stash state stay steam steep steer stew stifle still stock stoke stomp
stoop store stow strain strangle stray streak stress stretch stroll struggle study stuff stumble
stutter succeed suck sue suffer suggest suit sulk summon supply support suppose surf surge surprise
survive suspect swallow sway sweat swell swerve swipe swirl swish switch swoon swoop tack tackle
taint talk tally tame tamper tangle tape taper target taste tattle taunt tax tease teem teeter tempt
tend tense test tether thank thaw thrash thrill thrive thump tick tickle tidy tie till tilt time
tingle tinker tire toast toil toot topple toss total totter touch tour tout tow trace track trade
trail train tramp trample trash travel trawl treat tremble trick trickle trouble trudge trump trust
try tuck tumble tune turn tweak tweet twinkle twirl twist twitch type unfold unite unload unlock
unpack unroll unseal unseat untie update urge use usher utter value vanish vary veer vent vex vie
view visit void vote vouch vow waddle wade waft wail wait wake walk wander wane want warm warn warp
wash waste watch water wave waver wax weaken wean weave wedge weed weigh welcome weld wheel wheeze
whine whirl whisk whisper whistle widen wield wiggle will wilt wince wink wipe wire wish wither
wobble wonder woo work worry wound wreck wrench wrest wrestle wrinkle yank yawn yearn yell yelp
yield yodel zoom
