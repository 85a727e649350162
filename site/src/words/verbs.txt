abandon abate abide abolish abort absorb abuse accept access accord accuse ache achieve acquire act
activate adapt add address adhere adjoin adjust admire adopt adore adorn advance advise affect
affirm afflict afford age agree aid ail aim air alarm alert alight align allege allow allude allure
ally alter amass amaze amble ambush amend amount amuse analyze anchor anger angle animate announce
annoy anoint answer apologize appeal appear appease applaud apply appoint approach approve argue arm
arrange arrest arrive ascend ask assail assemble assent assert assess assign assist associate assort
assume assure astonish astound atone attach attack attain attempt attend attest attract attune audit
avail avenge avert avoid await awaken award awe babble back baffle bail bait bake balance balk band
bang banish bank bare bark barter base bash bask baste bathe batter battle bawl beam beckon beep
behave belch believe bellow belong bemuse benefit berate beseech bestow betray bewilder bicker bike
blacken blame blanch blare blast blaze bleach bleat blend bless blind blink bloat block bloom
blossom bluff blunder blurt blush board boast boat boil bolster bolt bomb bond boo book boom boost
boot border bore borrow bother bottle bounce bow bowl box brace braid braise brake branch brand
brave brawl bray breathe brew bribe bridge brief brighten bristle broaden broil brood browse bruise
brush bubble buck buckle budge bulge bulldoze bump bundle bungle burn burp bury bust buzz cackle
cage cake calculate call calm camp cancel capsize captivate capture care careen caress carry cart
carve cash cater cause cease cede celebrate censor chain chair change chant charge charm chart chase
chatter cheat check cheer cherish chew chide chill chime chirp choke chomp chortle chuck churn
circle cite claim clamp clang clash clasp classify clatter clean cleanse clear cleave clench click
climb clinch clone close cloud clump clutch clutter coach coast coat coax coddle code coil coin
collapse collect collide color comb combat combine comfort commence commend comment commute compare
compete compile complain complete comply compose compress compute conceal concede conceive concern
conclude condense conduct confess confide confine confirm conflict confront confuse connect conquer
consent conserve consider consist construct consult consume contact contain contend continue
contrast converse convert convey convince coo cook cool cope copy cork correct corrode corrupt cough
counsel count court cover covet cower crack crackle cradle cramp crank crash crate crave crawl creak
crease create credit crest crimp cringe crinkle croak croon cross crouch crowd crown cruise crumble
crumple crunch crush cry cube cuddle cue cuff cull curb curdle cure curl curse curve cycle dabble
damage damp dampen dance dangle dare darken darn dash date dawdle daze dazzle deafen debate decay
deceive decide deck declare decline decode decorate decrease dedicate deduce deem deepen default
defeat defend define deflate deflect defy delay delete delight deliver delve demand demolish denote
dent deny depart depend deploy deport deposit depress deprive deride derive descend describe desert
deserve design desire despair despise destroy detach detain detect determine detest detour develop
devise devote devour dial dice dictate die diet differ digest dilute diminish dine direct disable
disagree disappear disarm discard discern disclose discover discuss disguise disgust dish dislike
dismiss display dispose dispute disrupt dissect dissent dissolve distill distort distract distress
disturb ditch dither dive divert divide dock dodge dole dominate donate doom dose dote double doubt
douse down download doze draft drain drape dread dream drench dress dribble drift drill drool droop
drown dry duck dull dump dunk dupe dust dwindle dye earn ease ebb edge edit educate egg eject elapse
elate elect elevate elope elude email embark embarrass emboss embrace emerge employ empty enable
enact enchant enclose encode encounter encourage encrypt end endorse endure enforce engage engrave
enjoy enlarge enlist enrage enrich enroll ensue ensure entail enter entertain entice entitle entrust
envy equal erase erect erode err erupt escape escort establish esteem estimate etch evade evict
evoke evolve exalt examine exceed exchange excite exclaim exclude excuse execute exert exhale
exhaust exhibit exile exist exit expand expect expire explain explode explore export expose express
extend extract exult eye face fade fail faint fake falter fare farm fascinate fast fasten fathom
fatten fault favor fear feast fee feign fence fend ferment fester fetch fiddle fidget field figure
file fill film filter fine finish fire fish fix fixate fizzle flail flake flame flank flare flash
flatten flatter flaunt flavor flex flick flicker flinch flirt float flock flood floss flounder
flourish flow flower fluff flush fluster flutter foam focus foil fold follow fool forage force ford
forfeit forge fork form foster foul found frame free frighten frown frustrate fry fuel fumble fume
fund furl furnish fuse fuss gain gallop gamble gape garden gargle garnish gasp gather gauge gaze
gear generate gesture giggle glance glare glaze gleam glean glide glimmer glimpse glint glisten
glitter gloat gloss glow glue gnaw gobble gore gossip govern grade graft grant grapple grasp grate
graze grease greet grieve grill grimace gripe groan grope ground group grovel growl grumble grunt
guard guess guide gulp gurgle gush hack haggle hail halt halve hammer hand handle happen harass
harden harm harness harvest hash hasten hatch hate haul haunt head heal heap heat heave hedge heed
heel help herd hiccup hike hinder hinge hint hire hiss hitch hoard hobble hoist hole holler hollow
hone honk honor hook hoot hope hose host house hover howl huddle huff humor hunt hurdle hurl hurry
hush hustle ice identify idle ignite ignore illustrate imagine imitate immerse impact impair impart
impede implore imply import impose impress improve incite include increase indent indicate induce
indulge infect infest inflate inflict influence inform infuse inhabit inhale inherit inject injure
inquire inscribe insert insist inspect inspire install instill instruct insult insure integrate
intend interact interest interfere interpret interrupt introduce intrude invade invent invert invest
invite invoke involve irk iron irritate isolate issue itch itemize jangle jeer jerk jest jiggle
jingle jitter join joke jostle judge juggle jump justify kick kill kindle kiss knead knock label
labor lace lack lament land lapse lash last lather laugh launch launder layer leak lean leap learn
lease leash leaven leer lengthen lessen level levy liberate license lick lift light lighten like
liken lilt limit limp line linger link lisp list listen litter live liven load loaf loan loathe
locate lock lodge loiter loll long look loop loosen loot lope love lower lull lumber lunge lurch
lure lurk magnify mail maim maintain manage mangle march marinate mark maroon marry marvel mash mask
master match mate mature maul meander measure meddle mediate meditate meld mellow melt mend mention
meow merge mess meter mew migrate milk mill mince mind mine mingle mirror miss mix moan mock model
modify moisten molt moo moor mope motivate mount mourn move mow muddle muffle mull multiply mumble
munch murder murmur muss muster mutate mute mutter nail name narrate narrow navigate near need
neglect neigh nest nestle nibble nick nominate nose note notice notify nourish nudge numb number
nurse nuzzle obey object oblige obscure observe obsess obstruct obtain occupy offend offer ogle oil
oink ooze open operate oppose oppress opt orbit ordain order organize orient oust outlast outlive
overlook owe own pace pacify pack paddle page paint pair pale pamper pant parch pardon pare park
parry parse part partner pass paste patch patter pause pave paw peal peck pedal peddle peek peel
peep pepper perceive perch perform perish perplex persist persuade peruse pester phone pick piece
pierce pile pilfer pillage pilot pinch pine ping pipe pitch pity pivot placate place plait plant
plate play plead please pleat pledge plow pluck plunder plunge ply poach pocket point poise poke
polish poll pollute ponder pool populate portray pose possess post postpone pounce pound pour pout
powder power praise prance prattle pray preach precede preclude predict preen prepare present
preserve preside press presume pretend prevail prevent prey price prick prickle prime print prize
probe proceed process proclaim procure produce profess profit progress prohibit project prolong
promise promote prompt pronounce propose prosper protect protest prove provide provoke prowl prune
pry publish pucker puff pull pulsate pummel pump punch puncture punish punt purge purify purr pursue
push putter puzzle quack qualify quell quench question queue quicken quiet quiver quote race radiate
rage raid rail rain raise rake rally ramble ramp range rank ransack rant rasp rate ration rattle
ravage rave raze reach react realize reap rear reason reassess reassure rebound rebuke recall recede
receive recharge recite reckon recline recognize recoil recommend record recount recover recruit
recycle redeem reduce reek reel reelect reenter refill refine reflect reform refrain refresh refund
refuse refute regain regard register regress rehearse reheat reign rein reject rejoice rejoin
relapse relate relax relay relearn release relent relieve relish relive reload rely remain remark
remember remind remodel remove rename render renew renounce rent reopen reorder repaint repair
repeal repeat repent replace replant replay reply report represent repress reprint require rescue
research resemble resent reserve reside resign resist resize resolve resound respect respond rest
restart restate restock restore restrain restrict result resume retain retest retire retort retrace
retract retrain retreat retrieve retry return reuse reveal revel revere reverse revert review revise
revisit revive revoke revolt revolve reward rhyme ridicule rile rinse riot ripen ripple risk roam
roar roast rock roll romp roost root rope rotate round rouse rout rove row rue ruffle ruin rule
rumble rummage rupture rush rust rustle sack sadden saddle sail salt salute salvage sample sand sate
satisfy saturate saunter save savor scald scale scamper scare scatter scent schedule scoff scold
scoop scoot scorch score scorn scour scout scowl scramble scrape scratch scream screech screw
scribble script scroll scurry scuttle seal seam sear search season seat secede secure sedate seed
seem seep seethe seize select sense separate serve settle sever sew shackle shade shadow shame shape
share sharpen shatter shave shear sheathe shell shelter shelve shield shift shimmer shine shiver
shock shoo shore shorten shoulder shout shove shovel shower shriek shrivel shudder shuffle side sift
sigh sign signal silence simmer simplify simulate site situate size sizzle skate sketch skew ski
skirt skitter skulk slacken slant slash slate sleigh slice slither slope slosh slouch slumber slump
slurp smack smash smear smell smelt smile smirk smoke smolder smooth smother smudge smuggle snack
snake snare snarl snatch sneak sneer sneeze snicker sniff sniffle snipe snoop snooze snore snort
snow snuff snuggle soak soap soar soften soil solve soothe sort sound sour sow space spank spare
spark sparkle spatter spawn spear specify spell spew spice spike spill splash splatter splice
splurge spoil sponge spoon sport spout sprain sprawl spray sprinkle sprint sprout spurn spurt
sputter spy squander square squash squeak squeal squeeze squelch squint squirm squirt squish stack
stage stagger stain stake stalk stall stammer stamp stampede staple stare start startle starve stash
state station stay steady steam steep steer stew stiffen stifle still stitch stock stoke stomp stone
stoop store storm stow straddle straighten strain strand strangle stray streak stream strengthen
stress stretch stripe stroke stroll struggle study stuff stumble stump stutter subdue subside
subtract succeed suck sue suffer suffice sugar suggest suit sulk sully summon supply support suppose
surf surface surge surpass surprise surrender surround survive suspect suspend sustain swagger
swallow swamp swarm swathe sway sweat sweeten swell swelter swerve swindle swipe swirl swish switch
swivel swoon swoop table tack tackle tail tailor taint talk tally tame tamper tangle tape taper
target tarnish tarry taste tattle taunt tax team tease tee teem teeter temper tempt tend tense tent
term terrify test testify tether text thank thaw thicken thrash thread threaten thrill thrive
throttle thump thunder thwart tick tickle tidy tie tighten tile till tilt time tingle tinker tint
tire title toast toddle toggle toil tolerate toll tone tool toot topple torment torture toss total
tote totter touch toughen tour tousle tout tow tower toy trace track trade trail train tramp trample
transform translate transport trash travel traverse trawl treat tremble trend trespass trick trickle
trigger troop trouble trudge trump trundle trust try tuck tumble tune turn tussle tweak tweet
twiddle twinkle twirl twist twitch twitter type uncover undress unfold unhook unify unite unload
unlock unpack unravel unroll unseal unseat unsettle untangle untie unveil update upgrade upload
uproot urge use usher utter vacate validate value vanish vary veer veil vent venture verify vex
vibrate vie view violate visit voice void volunteer vote vouch vow waddle wade waft wage wager wail
wait waive wake waken walk wall wallow waltz wander wane want warble warm warn warp wash waste watch
water wave waver wax weaken wean weather weave wedge weed weigh welcome weld whack wheel wheeze
whimper whine whirl whisk whisper whistle whiten whittle whoop widen wield wiggle will wilt wince
wine wing wink wipe wire wish wither wobble wonder woo word work worm worry worsen worship wound
wrangle wreak wreck wrench wrest wrestle wriggle wrinkle writhe yank yawn yearn yell yelp yield
yodel zone zoom
