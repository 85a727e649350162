able ample angry bald bare base black bland blank bleak blond blue blunt bold bony brave brief
bright brisk broad brown busy calm cheap chilly clean clear clever close cloudy coarse cold cool
cozy crazy crisp cross crude cruel curly cute damp dark dead deaf dear deep dense dire dirty dizzy
dry dull dusty early easy eerie empty faint fair false fancy fast feeble few fierce fine firm foggy
fond foul frail frank free fresh full funny gentle grand grave gray great green grey gross hairy
handy happy hard hardy harsh hasty hazy heavy high hoarse holy huge humble hungry icy idle keen kind
lame large late lazy lean light lonely long loose loud lovely low lucky mean meek mere merry messy
mighty mild misty moist muddy narrow nasty near neat new nice noble noisy odd oily old pale plain
plump polite poor pretty prompt proud pure quick quiet rainy rare raw ready rich ripe rosy rough
round rude rusty safe salty sandy sane scary shady sharp sheer shiny short shy sick silly simple
sleek sleepy slick slight slow small smart smooth snowy soft soon sore sorry sour spare sparse spicy
stale stark steady steep stern sticky stiff still stony stormy stout strange strict strong sunny
sure sweet swift tall tame tart tasty tense terse thick tidy tight tiny tough true ugly vague vain
vast vile warm wary weak weary weird white wide wild windy wise young
