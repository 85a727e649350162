admit bag ban bar bat beg blot blur bob brag bug can cap char chat chip chop chug clap clip clog
club commit compel con control cram crop dab deter dim dip don dot drag drip drop drug drum dub emit
equip excel expel fan fib fit flap flip flit flop fret grab grin grip hop hug hum infer jab jam jog
jot jut kid knit knot lag lap lob log lop lug map mar mop nab nag nap net nip nod occur omit pad pan
pat patrol permit pet pin plan plod plop plot plug pop prefer prod propel quip ram rap refer regret
repel rev rig rip rob rot rub sag scam scan scar scrap scrub ship shop shred shrug shun sin sip skid
skim skin skip slam slap slim slip slop slur snag snap snip snub sob spam span spot spur squat stab
star stem step stir stop strap strip strum strut stun submit sum sup swap swat tag tan tap thin
throb tip top trap trek trim trip trot tug wag whip wrap yap zap zip
