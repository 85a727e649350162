aboard about above abroad abrupt abs absent absolute abstract absurd accurate acidic across active
actual actually acute ad adept adequate ado adrift advice afar afloat afoot afraid afresh aft after
afternoon afterward again against aged aghast agile aglow ago agog ah aha ahead ahoy air ajar akin
alas alcohol ale ales algae alike alive all allergic almost alms aloe aloft alone along aloof aloud
alpha alpine already also although alto always am amber amen amid amidst amiss ammo amok among
amongst an ancient and ands anew annual another anti antic antics anxious any anybody anyhow anymore
anyone anything anytime anyway anywhere apace apart apparent apt arcane archaic arcs arctic ardent
are arid arise arisen arises arose around artistic as ashore aside askew asleep asps assorted astern
astir astray astute at ate atomic atop attention attractive audio august automatic available average
avid aw awake aware away awesome awful awhile awkward awoke awry ax aye baa backward bad bade badly
baggage bah banal barefoot barely barley barren bashful basic basil basis be beat beaten beats
beautiful became because become becomes beef been befall befell before began begin beginning begins
begun behalf behavior beheld behind behold beige being belated belief beliefs below beneath benign
bent bereft beset beside besides best beta better between beware beyond big bigger biggest binary
bind binds bison biting bitten bitter bizarre blah blatant bled bleed bleeds blew bliss blithe blood
blowing blown bogus boldly bonsai boredom born borne both bought bound bounds bra brash brazen
breadth breaking bred briefly bring brings briny brittle broccoli broke broken bronze brought brute
buffalo build builds built bulk burnt business but buy buying buys by bye cacti calcium calf calico
callous calmly calves came candid canine cannot capable careful careless cargo casting casual
catching cattle caught caustic cautious celery central certain certainly chaff chaos charcoal chaste
cheerful chess chic chiefly child children chili china choose chooses choosing chose chosen chrome
chronic cinnamon citrus civic civil civilian clad clearly cling clings clockwise closely clothes
clothing clung coastal coldly colossal come comes comical coming common commonly compact complex
concave concise concrete constant convex cordial cos cosmic cosmos costly could countless courage
covert coy crass creative creeping crept cress crimson critical crosswise crucial cryptic cubic
cultural cunning curious curt cutting cyan daft daily dais dank data daytime dealing dealt dearly
debris deceit decent decrepit deeply deer definite deft deftly delicate delicious deluxe demure
denial denim desolate despite devout did different difficult dig digging digital dignity digs
diligent dimly dimmer dimmest din dins directly dis discreet dismal diss distant distinct diverse
divine do docile does doing domestic domino done dormant dour downhill drab drank drastic drawing
drawn dreadful dreamt dregs drew drinking driven driving droll dross drove drunk dual dubious dug
duh duly duress during dusk dwell dwelt dying dynamic each eager eagerly earnest earthen easily east
eastern eat eaten eating eats ebony echo echoes edible eek effortless eh eight eighteen eighth
eighty either eke elastic elderly eldest electric elegant eleven elf elfin eligible elite else
elsewhere elusive elves eminent endless enormous enough entire entirely eon eons epoch epochs
equally ere erg errant erratic especially essential eta eternal ethnic even evenly evens ever every
everyday everyone everything everywhere evident ex exact exactly excellent except exotic expensive
extent extinct extra extreme facial faintly fairly faithful fallen falling fame famine famous
fantastic far farther farthest fat fatal fate fatigue fatter faulty fearful fearless fed feeding
feel feels feet feline fell felt feral fertile fervent festive fez fickle fie fifteen fifth fifty
fighting finally find finding finds finely finite firmly first fiscal fitness five fizz flab flatly
flattest flax fled flee fleeing flees flesh flew fling floral floss flown fluent flung flying focal
foliage fondly foolish foot for forbid foreign foresee forever forgave forget forgive forgiven
forgot forgotten forlorn formal former forth forty forward fought four fourteen fourth fragile
fragrant frantic freedom freely freeze freezing frequent friday frigid frisky from froth froze
frozen frugal fully fun fungi fungus furious furniture furry further futile gab gad gallant galore
garbage garish gaunt gauze gave gee geese general generous genial genius gently genuine get gets
getting ghastly gigantic girth give given gives giving glad gladly glee glib global gloom gloss glum
gluten go gob gobs goes goggles going golden gone goo good goodbye goodness goods goose gore
gorgeous gory gosh gossamer got gotten graceful gradual granite graphic grateful gravity greatly
greed grew grim grime grind grinding grinds grisly grow growing grown grows growth gruel gruff guile
guilt gusto ha habitual had hale half halfway halibut halves handful handsome hang hanging hangs hap
hapless happily happiness hardly hardware harmful harmless harmony has haste hateful hath have
having havoc he headlong hear heard hearing hears hectic held helium helpful helpless hemp hence hep
her here hereby herein hero heroes heroic hers herself hey hi hid hidden hide hideous hides hiding
him himself his historic hitting hm hmm ho holding hollow homeless homework honest honestly hoof
hooray hooves hopeful hopeless horrible horrid hostile hot hotter hottest hourly how however huh
humane humdrum humid hung hunger hurt hurting hurts hydrogen icing id identical idly ids idyllic if
ifs ilk ill illegal immense immune impish important impossible in inane inborn incense indeed indigo
indoor indoors inept inert infinite info initial inland inmost innate inner innocent ins insane
inset insipid insolent instantly instead intact intense intent intently interim interior internal
intimate into intrepid intro invalid inverse invisible inward iodine ionic irate ire ironic irony is
ism it its itself ivory jaded jagged jargon jazz jealous jolly jovial joyful joyous jumbo junior
just justice justly karate karma keenly keep keeping keeps kelp kept ketchup khaki kin kindly
kindness kinetic kneel knelt knew knife knives know knowing knowledge known knows la lactic laden
laid lain lam languid lank larva larvae lastly lately latent lateral latest latter laughter laundry
lavender lavish lawful lax lay laying lays leading leaf leant leapt learnt least leather leave
leaves leaving led lee leeway left legal legible lei leisure lend lending lends lenient lent less
lesser lest let lethal lets letting liable lib liberal liberty lice lied life lifeless lightly
lightning likely likewise lilac limber limitless linear lingo linseed lint listless lit literal
literate lithe litmus little lively livid lo loaf loam loath loaves loch lochs logic logical lone
lookout loosely lore lose loses losing lost loudly lowly loyal lucid luck luckily luggage lukewarm
lumen luminous lunar lurid luscious lush lying ma mac mad made madly madness magenta magic magical
magma magnetic main mainly maize majestic major make makes making malice man manic mankind manly
manure many marital maternal matte mauve maximum may maybe mayhem me meager means meant meantime
meanwhile measles media medical medium meet meets meh mellow men mental merely merrily met methane
mice mid midday midnight midst midway might mildew mildly mimic mimics mindful mindless mine mini
minimal minimum minus mire mirth mischief misery mislaid mislead misled mistaken mistook modern
modest moisture molasses molten monday monthly moonlit moose moot morale morbid more moreover morose
mortal most mostly motley mouse much mucus mud multiple mundane mush musical musk must mutton mutual
my myriad myself mystic nah naive naked nameless namely nasal natal national natural naughty nausea
nautical nay nearby nearly neatly nebula necessary needless negative neither neon nervous nether
neutral never newly news next nicely nigh nightly nil nineteen ninety ninth nitrogen no nobly nobody
nocturnal none nonsense nonstop nope nor normal normally north northern nos not notable notably
nothing nought now nowhere nub nubs nuclear null numerous oasis oaten oatmeal obese oblong obsolete
obvious occult ocher oddly of off offhand official offline offset oft often oh oho ohs oi ok okay
olden ole ominous on once oneself online only onset onto onward ooh oops opaque openly opposite
optic optical optimal optional opulent or oral orderly ordinary organic original ornate other others
otherwise ouch ought our ours ourselves out outcome outdid outdo outdone outdoor outdoors outer
outgrow outran outrun outs outset outside outward over overall overdo overdue overeat overhead
overrun oversee overt ow ox oxen oxide oxygen ozone pa pacific pah paid painful painless pallid
panic panics pants pap papal paprika paradise parallel parsley partake partial partly pas passive
past pasta pastime pasty patent paternal pathos patience pay paying pays peace peaceful peculiar
penne pensive people pep per perfect perfectly perhaps permanent personal pert pesto petite petty
phew physical physics pi pic pics piety pious pitiful placid plainly playful pleasant plenty pliant
plural plush poetic poetry pointless polar police politics pollen pom pomp pompous poorly popcorn
popular pork porous porridge portable portly posh positive possible possibly postage postal potato
potatoes potent pottery poultry poverty powerful pox practical precious precise pregnant premier
previous prim primal primary principal prior pristine privacy private probable probably prodigal
profound prone proper properly proudly prowess prudent psst public pumice pungent puny purely purity
purple pus put putrid puts putting putty quality quantity quartz quickly quietly quit quite quits
quiz rabid radial radiant radical radii radius ragged rah rampant ran rancid random rang rapidly
rapt rarely rarity rather rational read readily reading reads real reality really reasonable rebuild
rebuilt recent recently reckless redden redder reddest reddish redid redo redone regal regular
relative relevant reliable relief rem remade remake remiss remorse remote repaid repay reran reread
rerun resale resat resell resent reset resets resold resolute respite restful restless retail retake
retaken retell retold retook retro revenge rewind rewrite rewrote rhubarb richly rid ridden riding
rife right rights rigid ringed ringing risen rising roan robust rode romance romantic rosemary rote
rotten roughly royal rubbish rubble ruddy rugged running rural rustic ruthless sacred sad sadder
saddest sadly sadness safely safety saffron said salient saline sallow same sang sanity sank sarcasm
sass sassed sasses sat saturday savage savory savvy sawdust say saying says scant scarce scarcely
scarlet scenery scenic scissors seaside seaweed secretly security see seeing seek seeking seeks seen
seer seers sees seismic seldom self selfish selfless sell selling sells selves semi send sending
sends senile senseless sensible sensitive sensory sent sepia serene serenity series serious servile
sesame setting setup seventeen seventh seventy several severe sewn shaken shaking shall shalt
shameful sharply she sheaf sheaves sheep shelf shelves shelving shh shod shoddy shone shook shooting
shorn should showing shown shrank shrill shrink shrinking shrunk shut shuts shutting shyly sic
sickly sickness sideways silent silently silica silken similar simply since sincere sinful sing
singing sings sinister sinking sis sit sits sitting sixteen sixth sixty skinless slack slain slang
slay slays sleep sleeping sleepless sleeps slender slept slew slid sliding slightly slinging slink
slippery slowly sludge sluggish slung slunk slush sly smartly smelly smite smitten smog smoothly
smote smug snide snot snug snugly so sober social sodden sodium softly softness software sol solace
solar sold solely solemn solitary solitude soluble somber some somebody someday somehow someone
something sometime sometimes somewhat somewhere sonar sonic soot sordid sorely sot sots sought
soulless soundly south southern sown soy spacious spaghetti spate spatial speak speaking speaks
special species specific sped speeding spelt spend spending spends spent spilt spinal spinning
spiral spit spite spiteful spits spitting splendid splitting spoilt spoken spotless sprang spreading
sprightly springing sprung spry spun squalid stagnant staid stainless stamina standing starfish
starless starlit stateless stately static statistics status staunch stead steadily steal stealing
steals stealth stellar sterile sternly sticking stinging stink stinking stinks stoic stole stolen
stolid stood storage straight strangely streamer strew strewn stricken strident strife striking
stringent strive strives strode strongly strove struck strung stubborn stucco stuck stung stupid
stylish suave sublime subtle subtly such sudden suddenly suds suede suet suitable sulfur sullen
sultry sumo sunday sung sunk sunken sunless sunlight sunlit sunshine super superb superior supple
supreme surely surplus surreal sushi svelte swam swear swearing swears sweeping sweetly sweetness
swept swiftly swimming swine swinging swollen swore sworn swum swung synthetic tacit tact tactful
tactless tad take taken takes taking talcum tandem tangible tapioca tardy tartar tasteful tasteless
tat tats tattoo tattoos taught taut tawny teach teaches teaching tearful tearing technical tedious
tedium teeth teethe tell telling tells temporary tenable tender tenderly tennis tenseness tepid
terrain terrible terribly terrific tetanus than thankful that the thee their theirs them themselves
then there therefore therein thermal these theses thesis they thief thieves think thinking thinks
thinly thinner thinnest thirteen thirty this tho thorough those thou though thought thoughtful
thoughts threw thrice thrift through throughout throwing thrown thrust thursday thus thy tidal
tightly timeless timely timid tinder tipsy tiptoe tiptoed tiptoes tireless tiresome tis to tobacco
today toed tofu together told tomato tomatoes tomorrow tonal tonight too took tooth toothless
topical topmost tore torn tornado torpedo torpid torque torrid totally touchy toward towards toxic
traffic tragic tranquil transit trashy treason trendy tribal triple trite trivia trivial trod
tropical truly trusty truthful tsar tsk tubular tuesday tuition tun turmoil tut twelfth twelve
twenty twice twilight twine typical ugh ugliness uh ultimate ultra um umber ump unable unaware
unborn unclean unclear uncommon uncut undead under undergo underneath understand understood undid
undo undoes undone undue unease uneasy unequal uneven unfair unfit unhappy unhurt unique unison
unity unjust unkind unknown unless unlike unlikely unlit unlucky unmade unpaid unpin unread unreal
unrest unripe unruly unsafe unsaid unseen unsent unset unsold unstable unsung unsure untidy until
unto untold untrue unused unusual unwell unwind unwise up upbeat upend upheld uphill uphold upkeep
uplift upon upper upright uproar ups upset upsets upshot upside upstairs upstream uptown upward
urban urea urgent us usable useful useless usual usually utmost utterly vac vacant vaguely vainly
valiant valid valor valuable vanity vapid various vastly veal vegan verbal verdant verge vermin
versus vertical verve very veto via viable vibrant vicious vie vigor vim vintage vinyl viral virtual
viscous visible visual vital vitamin vivid vocal volatile vulgar wan wanton warlike warmly warmth
was wasteful watchful watery wayward we weakly weakness wealth wear wearing wears wed wednesday wee
weekly weep weeping weeps welfare went wept were western wet wets wetter wettest wham what whatever
whee when whence whenever where whereas whereby wherever whether whew whey which whichever while
whilst whitish who whoa whoever whole wholly whom whose why wicked wicker widely wife wildlife
wildly willful winding winning wintry wireless wiry wisdom wisely wishful wistful wit with withdraw
withdrew withheld within without withstand witless witness wits wives wiz woe woeful woes woke woken
wolf wolves woman women won wonderful wondrous wooden woof woolen wore worldly worn worse worst
worth worthless would wove woven wow wrath wring write writes writing written wrong wrongly wrote
wrought wrung wry yaw yay ye yea yeah yearly yen yeoman yep yes yesterday yet yew yews yip yo yoga
yon yonder yore you your yours yourself youthful yuck yum yummy yup zany zeal zealous zen zest
zigzag zodiac
