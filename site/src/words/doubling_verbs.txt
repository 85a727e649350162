abet admit allot bag ban bar bat bed beg blab blog blot blur bob brag bud bug bum can cap char chat
chip chop chug clap clip clog club commit compel con control cram crop cup dab dam defer deter dim
dip don dot drag drip drop drug drum dub emit equip excel expel fan fib fin fit flag flap flip flit
flog flop fog fret gag gel grab grin grip gum gun gut hem hop hug hum infer jab jam jet jig jog jot
jut kid kit knit knot lag lap lob log lop lug man map mar mat mob mop mug nab nag nap net nip nod
occur omit pad pan par pat patrol peg pen pep permit pet pin pit plan plod plop plot plug pop pot
prefer prod propel pun quip ram rap rat rebel recap recur refer regret repel rev rib rig rim rip rob
rot rub sag sap scam scan scar scat scrap scrub ship shop shred shrug shun sin sip skid skim skin
skip slam slap slim slip slog slop slug slur snag snap snip snub sob sop spam span spot spur squat
stab star stem step stir stop strap strip strum strut stub stun sub submit sum sun sup swap swat tag
tan tap tar thin throb thud tin tip top tot transfer trap trek trim trip trot tug unplug unwrap
unzip vet wad wag web wed whip wrap yap zap zip
