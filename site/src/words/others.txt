aboard about above abroad absent across active actual acute ad ado adrift afar afloat afraid aft
after again against agile aglow ago ah aha ahead ahoy ajar akin alas ale ales alike alive all almost
aloe aloft alone along aloof aloud alpha already also alto always am amber amen amid amiss among an
and anew annual another anti antic antics any anyone apart apt ardent are arid arise arisen arises
arose around as ashore aside asleep astern astir astray astute at ate aw awake aware away awful
awoke ax aye bad bade badly barely barren basic basis be beat beaten beats became because become
becomes beef been before began begin begins begun behind beige being below bent beside best beta
better between beyond big bigger biggest bind binds bison bitten bitter bled bleed bleeds blew bliss
blood blown bonsai born borne both bought bound bounds bred bring brings brittle broke broken bronze
brought brute build builds built bulk burnt but buy buying buys by bye cacti calf calves came cannot
cargo casual cattle caught central certain chaos chess chic child children chili choose chose chosen
civic civil clad cling clings clothes clung come comes coming common cosmic could coy crept curt
cutting daft daily dank data dealt decent deer deft did dig digs dismal distant do does doing done
dour drab drank drawn dreamt drew driven drove drunk dual dug duly during dusk dwell dwelt each
eager easily east eastern eat eaten eating eats echo echoes eek eh eight eighth eighty either eke
eleven elf elite else elves enough entire eon eons ere eternal even evens ever every ex exact except
extra fallen fame famous far fat fatal fate fatter fed feel feels feet fell felt feral fifth fifty
find finds first five fled flee flees flesh flew fling flown flung foot for forget forgot formal
former forth forty fought four fourth freeze from froth froze frozen fully fun further gave gee
geese get gets getting girth give given gives giving glad glee global gloom glum go goes going
golden gone goo good goods goose gosh got gotten greed grew grim grime grind grinds grow grown grows
growth guilt ha had hale half halves hang hangs hardly has haste hath have having he hear heard
hears held hence her here hero heroes hers hey hi hid hidden hide hides hiding him his hitting hm
hmm ho hollow honest hoof hooray hooves hot hotter how huh humid hung hunger hurt hurts if ill in
inane indeed indoor indoors inept inert info inland innate inner insane inset instead intact intense
intent into intro irate ire is it its itself ivory jazz jolly junior just keep keeps kept kin kneel
knelt knew knife knives know known knows la laden laid lain lately latent lateral latter lax lay
lays leaf leant leapt learnt least leave leaves led lee left legal lend lends lent less lesser lest
let lethal lets letting lice lied life likely linear lint lit literal lithe little lively lo loaf
loam loaves logic lone lore lose loses losing lost loyal luck lunar lush lying ma mad made magic
main major make makes making man manic many matte may maybe me means meant media meet meets men
mental met mice mid midst might mine mini minus mire mirth modern modest moose moot more mortal most
mostly mouse much mud mush must my naive nasal natal natural nay nearby nearly neatly neither neon
nether neutral never news next nil ninety ninth no nobody none nope nor normal north not nothing now
null oasis oaten of off often oh oho oi ok okay olden on once online only onset onto ooh oops or
oral orderly ornate other others ouch ought our ours out outer outs outside over overt ow ox oxen pa
paid pants partly past pasty pay paying pays peace people pep per perfect perhaps pert petite petty
phew pi plenty plush poetry polar police pork posh potato potent prim prior prone proper psst public
puny purple put puts putting quit quite quits quiz ran random rang rapt rarely rather read reading
reads real really recent redo regal remote reran reread rerun resat reset resets retail retell
retold retro rid ridden riding rife right rights rigid risen rising roan rode rote rotten royal
running rural rustic sad sadder sadly said saline same sang sank sat say saying says scant scarce
scarlet see seeing seek seeks seen seer seers sees seldom self sell sells selves semi send sends
sent serene series serious setting setup seventh several severe sewn shaken shall shalt she sheep
shelf shelves shh shod shone shook shorn should shown shrank shrill shrink shrunk shut shuts silent
similar since sing singing sings sinister sit sits sitting sixth sixty slack slain slay slays sleep
sleeps slender slept slew slid slowly slung slush sly smelly smog smug snide snot snug so sober
social solar sold solemn some sonar sonic sought south sown soy spate speak speaks sped spelt spend
spends spent spilt spiral spit spite spits spoilt spoken sprang sprung spry spun staid static status
stead steal steals stealth stellar sterile stink stinks stoic stole stolen stood straight strew
strife strive strode strove struck strung stuck stung stupid suave subtle such sudden suds sung sunk
super surely swam swear swears swept swine swore sworn swum swung tacit tact tad take taken takes
taking tattoo taught taut teach teaches teeth teethe tell tells tender tepid terrain than that the
thee their theirs them then there these they thief thieves think thinks thirty this tho those thou
though thought threw thrice through thrown thrust thus thy tidal timid tinder tipsy to today
together told tomato tonal tonight too took tooth tore torn torpid torrid toward toxic tragic triple
trite trod truly tut twelve twenty twice twine ugh uh ultra um unable under undid undo undone undue
uneven unfair unfit unless unlike unlit unreal unrest unseen until unto unused up upon upper ups
upset upsets urban urgent us useful useless usual valid veal very veto via vim viral vital vivid
vocal wan was we wealth wear wears wed wee weep weeps went wept were wet wets wetter wham what whee
when where whether whew whey which while who whoa whole whom whose why wife winning wiry wit with
within without wits wives woe woes woke woken wolf wolves woman women won wooden woof wore worn
worse worst worth would wove woven wow wrath wring write writes writing written wrong wrote wrung
wry yay ye yea yeah yen yep yes yet yo yoga yon yore you your yours yuck yum yummy yup zany zeal zen
zest
