able airy ample angry ashy baggy bald balmy bare base batty beady black bland blank bleak blond blue
blunt bold bony bossy bouncy brainy brave breezy brief bright brisk broad brown bulky bumpy burly
bushy busy calm catchy chatty cheap cheery cheesy chewy chilly chubby chunky classy clean clear
clever close cloudy clumsy coarse cold comfy cool corny cozy crafty cranky crazy creamy creepy crisp
crispy cross crude cruel crusty curly cute dainty damp dandy dark dead deadly deaf dear deep dense
dingy dire dirty dizzy dotty dreamy dreary dressy drowsy dry dull dusty early earthy easy edgy eerie
empty faint fair false fancy fast feeble few fierce fiery filthy fine firm fishy fizzy flaky flimsy
floppy fluffy foamy foggy fond foul frail frank free fresh friendly frosty fruity full funny fussy
fuzzy gentle giddy glassy gloomy glossy goofy grainy grand grassy grave gray greasy great greedy
green grey grimy gritty gross grumpy guilty gusty hairy handy happy hard hardy harsh hasty hazy
healthy hearty heavy hefty high hilly hoarse holy homely huge humble hungry husky icy idle inky
itchy jolly juicy jumpy keen kind lacy lame lanky large late lazy leafy leaky lean light likely
lively lofty lonely long loose loud lousy lovely low lucky lumpy mean meaty meek mere merry messy
mighty mild milky minty misty moist moody mossy muddy murky mushy musty narrow nasty near neat needy
nerdy new nice nifty nimble noble noisy nosy nutty odd oily old pale perky pesky picky pithy plain
plucky plump polite poor pretty prompt proud puffy pure pushy quaint quick quiet rainy rare ratty
raw ready rich ripe risky rocky roomy rosy rough round rowdy rude runny rusty safe salty sandy sane
sassy saucy scaly scary seedy shabby shady shaggy shaky shallow sharp sheer shiny short shrewd shy
sick silky silly simple skinny sleek sleepy slick slight slimy sloppy slow small smart smelly smoky
smooth snappy sneaky snowy soapy soft soggy soon sooty sore sorry soupy sour spare sparse speedy
spicy spiky spooky sporty spotty stale stark starry steady steamy steep stern sticky stiff still
stingy stocky stony stormy stout strange strict strong stuffy sturdy sulky sunny sure surly sweaty
sweet swift tacky tall tame tangy tart tasty teary teeny tense terse testy thick thirsty thorny tidy
tight tinny tiny toasty tough tricky true ugly vague vain vast vile wacky warm wary wavy weak
wealthy weary weedy weird white wide wild wily windy wise wispy witty woody woolly wordy worthy
young
