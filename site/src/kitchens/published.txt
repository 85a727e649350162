1 | sincda | left right | 45421 22385 112 | sass sods boss sass spans ands
2 | sabgno | ahead ahead | 43336 31231 357 | nouns noons nouns nanny noons again
3 | sdcntibo | ahead ahead ahead_left ahead_right | 48364 29531 180 | tests stabs tats tints nouns nests tests
4 | ogancrml | ahead ahead ahead_left right | 51871 9021 58 | linen linen nanny inner magma nook crook cocoa aroma
5 | opbhsnli | ahead ahead back right | 7016 30557 1147 | soots noons boons sass tipis pass bison sushi civil lapel puppy pupil bible
6 | sneupmlb | ahead_left ahead_right left back | 51685 16576 787 | ebb lamb bunny nine eerie nanny nanny mucus uncut bunny nanny babe
7 | sparghnu | left right left right | 48638 33296 556 | eggs slugs sass sass snaps bunch aha hens hiss hiss sass nanny abet
8 | smanudhc | ahead_left ahead_right ahead_left back | 28004 21438 832 | duds hush hash suns curds sass sash thuds hands diss suds chide hands duds odds
9 | scungmor | ahead ahead back back | 9876 24209 720 | gums gums seams spasm eggs
10 | ebcrgsdi | left right left back | 15252 30617 1256 | deed ceded egged edged giddy cabin bibs
11 | tsngiahl | ahead ahead back back | 7296 28173 645 | await await chain thaw attic nanny nanny taint await
12 | ostcrepg | ahead ahead ahead_left ahead_right | 8714 7677 933 | tempt start state tenor error error beer
13 | eodgclpn | ahead ahead ahead_left ahead_right | 49966 29407 1301 | level cycle cede kneel honed lull eland ladle alley cycle clang
14 | ogsmpcel | ahead_left ahead_right ahead_left ahead_right | 5705 16670 707 | gang magic gecko game cello cocoa poses solo scoot mummy mood scoop else
15 | tdrlaheb | ahead ahead back back | 8011 32399 432 | banal llama latte earth sheet eight etch hath allot loll avail
16 | sbtnpedo | ahead ahead back ahead_right | 31666 20825 1258 | peeps eases doses peeps peeps geese cedes tress seeds doses seeps beets
17 | ocrintsl | ahead_left ahead_right ahead_left ahead_right | 46519 21193 141 | tools loots loots loots
18 | omtrpnce | left right ahead_left right | 43654 31223 480 | cocoa catch patch photo typo crook cooed acid
19 | tbpghcia | ahead ahead left ahead_right | 49582 28255 126 | hitch ethic tight hitch agog eggs ghost hitch yacht
20 | teamsgnd | left right back right | 49558 8940 1232 | muddy mummy mummy tight trust tots total tats mitts mitt
21 | thseomlb | ahead ahead ahead_left ahead_right | 5848 28588 988 | totem tomb tutor lulls tutor toot lobe ooze venom total bells
22 | ecdntagp | left right back back | 51866 16632 57 | tight tote eerie fence neon eerie ended giddy adder eerie preen
23 | epmabtcs | ahead_left ahead_right left back | 48126 32668 1163 | comic arcs sips poppy seas chess crisp poppy pasta afar
24 | ecslrbih | ahead ahead ahead_left back | 27730 19839 964 | eerie saris sabre merer bribe beer direr three berry drill direr error band
25 | ecdhibpg | left right back back | 11596 23812 700 | eerie bleed ease eerie geese abide
26 | etgamncl | ahead ahead left back | 15003 31734 320 | enemy penne nanny amaze nine scene
27 | sgbhcmue | ahead ahead ahead_left right | 8693 30002 425 | mummy mimes skims mummy bulbs bulbs bombs mummy beams
28 | tioglpnr | ahead ahead left back | 7556 8916 1059 | snoop condo snoop loop petal allot plot allot
29 | epclsgum | ahead_left ahead_right left ahead_right | 49740 31967 98 | reuse sees geese games mimes meek seems muses scene eerie egged
30 | ohcltsbu | ahead ahead back back | 6088 17037 636 | hull touts autos tests cocoa cocoa toots lulls lilts roost basic
31 | tcgrobna | ahead ahead ahead_left back | 8391 32152 585 | arrow afoot robot tabby ingot club club cabs gab bent boon robot abbey
32 | smrucahd | ahead ahead ahead_left ahead_right | 30495 20447 9 | crass daddy tutus crass sacs scabs dads areas cases drama drags scars earth
33 | odapnlsg | ahead_left ahead_right left back | 47682 21416 80 | loon colon colon loon ally
34 | oltndihg | left right left right | 43562 31675 292 | goon boon goon onion onion honor rhino rhino honor donor
35 | snglahce | ahead ahead left right | 50719 29449 185 | amass sagas class shall lolls slash amass airy
36 | etmiclrp | left right ahead_left right | 50083 9219 1432 | plied pupil leech preen geese cheer racer chuck
37 | oslgnadr | ahead_left ahead_right left ahead_right | 8159 31937 63 | aroma cocoa honor honor large cress sass sails sleds dads sass sass grass amass
38 | eitcnspg | left right ahead_left right | 51169 18284 25 | dint gnat gone geese decks guise geese petty tote geese necks arch
39 | stupcehl | left right back ahead_right | 48245 33848 60 | cubic tills fuss sass issue queue queue guess eases sass sucks cycle
40 | tlicgarb | ahead_left ahead_right ahead_left back | 29384 20547 942 | tarry rigid digit watt tats titan mitt trait ratty ratty otter tract ratty carat
41 | sdlbipat | left right back right | 12183 22909 717 | lisps sips slims sass spies slips
42 | oucsgrbp | ahead ahead left ahead_right | 16730 31040 299 | props sops asps sass lasso gorge abbot
43 | ehlbrdag | ahead_left ahead_right ahead_left ahead_right | 5048 29922 768 | erred genre huger geese error larva agree eerie acts
44 | telsbpgo | left right ahead_left ahead_right | 8392 7668 144 | abbot dotty toss obese eerie eerie geese eerie babe
45 | tapmlcsu | ahead_left ahead_right left ahead_right | 50012 30353 1281 | still clots tilt tutu uncut putty tutus lulls lulls cost title strum acute
46 | stobprmu | left right left back | 5575 17396 815 | curry users sass shoos poses sass bulb bulb brows sass smog
47 | semrdnuh | left right ahead_left ahead_right | 10007 31479 306 | nuns barns husks sass shod hold chug ditch maths sass usher heron
48 | sbtehmci | ahead_left ahead_right left ahead_right | 28740 20741 133 | shims imams sighs stash hosts sushi miss sight bliss sass sight sixth hosts coach
49 | onmphist | left right back right | 46610 20515 1396 | toot igloo igloo boot boot igloo choir
50 | ourmtcnb | ahead ahead back back | 43152 31157 420 | moot coot toot root attic boot
51 | emsadbcg | ahead ahead ahead_left right | 49156 28998 151 | ceded chess edged deed gauge apace bleed abide
52 | sinuphct | ahead_left ahead_right left back | 49473 8534 0 | huh hush sups pups sass snaps snaps snaps acre
53 | onectglm | left right ahead_left ahead_right | 7064 31696 968 | boom groom gloom color loll loom igloo logo gloom gloom gloom tool cell
54 | suepbglh | ahead_left ahead_right back ahead_right | 51518 17084 1373 | level blah chess sass apps poses chess seed heels sass gasp blip
55 | ergdunlm | ahead_left ahead_right left back | 47719 30761 1142 | loll norm armor merry modem realm lemur marry armed daddy acid
56 | smtcaipn | ahead ahead back back | 27635 20959 888 | sails salsa sauna sass basis tiara salsa naans sails sagas naans sagas cases
57 | srudgcah | ahead ahead ahead_left ahead_right | 12162 21886 1015 | scabs sucks sass salsa abet
58 | stdpegol | ahead_left ahead_right ahead_left back | 14745 30481 390 | shoes geese geese specs sates pates tapes eases dense
59 | tconbhpu | left right ahead_left ahead_right | 8771 28923 60 | poppy topic bloc occur occur cache hunch chuck bacon civic cache bench
60 | edhpagrc | ahead_left ahead_right left back | 6575 9370 856 | radar harsh hash algae eerie geese geese badge
61 | orlmbnca | left right ahead_left ahead_right | 49167 30005 1434 | cool bloom aloof cocoa koala afoot afoot cool abbot hobo mood cocoa cocoa
62 | edgsiltp | ahead ahead back ahead_right | 6194 16743 1352 | tasty adapt patty daddy skids spud adds dodge gauge egged daddy studs
63 | omruchpd | ahead ahead back right | 9861 30812 1066 | buddy happy mummy bump pulp hoped pump imam parry rarer chasm
64 | endsrtlo | ahead ahead back ahead_right | 28471 19068 4 | eater toots sorer other exert rotor doted there toted latte deter daddy
