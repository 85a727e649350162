anthill anthills arising awakes awaking bearing beating becoming befalling befalls beholding beholds
bending besets besetting betting bidding binding bleeding breeding bringing bursting ceiling
ceilings clinging colander colanders costing crowing cutlery dishwasher dishwashers dwelling dwells
flinging flings forbidding forbids foreseeing foresees forgets forgetting forgives forgiving freezes
grater graters inputting insets insetting kneeling kneels microwave microwaves mislay mislaying
mislays misleading misleads mistaking offsets offsetting outdoes outdoing outgrowing outgrows
outputting outrunning outruns overdoes overdoing overeating overeats overrunning overruns overseeing
oversees partakes partaking quitting rebuilding rebuilds redoes redoing remakes remaking repaying
repays rereading rereads rerunning reruns reselling resells resetting resit resits resitting retakes
retaking retelling retells rewinding rewinds rewrites rewriting ridding rids saucepan saucepans
sawing seesaw seesaws shedding shoeing shrinks slaying slinking slinks slitting smites smiting
spoonful spoonfuls staving stomach stomachs strewing strews striding stringing striving tablespoon
tablespoons thrusting thrusts treading undergoes undergoing understands undoing unsets unsetting
unwinding unwinds upholding upholds upsetting wetting withdrawing withdraws withhold withholding
withholds withstanding withstands wringing wrings
