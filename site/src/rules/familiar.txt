ace act age ago aid aim air ale ant any ape arc are ark arm art ash ask ate awe axe bad bag ban bar
bat bay bed beg bet bid big bin bit boa bog bow box boy bud bug bun bus but buy cab can cap car cat
cob cod cog cot cow coy cry cub cue cup cut dab dam day den dew dig dim din dip doe dog dot dry due
dug duo dye ear eat ego elf elk elm emu end era fan far fat fed few fig fin fir fit fix fly foe fog
for fox fry fun fur gap gas gem get gum gut guy had ham has hat hay hem hen her hid him hip his hit
hoe hog hop hot how hub hue hug hum hut ice icy imp ink its ivy jab jam jar jaw jay jet jig job jog
jot joy jug keg key kid kin kit lab lad lag lap law lay led leg let lid lie lip lit log lot low mad
man map mat may men met mix mob mop mow mud mug nap net new nod nor not now nut oak oar oat ode oil
old one orb ore our out owe owl own pad pal pan pat paw pay pea peg pen pet pie pig pin pit pod pot
pry pub pun put rag ram ran rap rat raw ray red rib rid rig rim rip rob rod rot row rub rug rum run
rut rye sad sag sap sat saw say sea set sew she shy sip sir sit six ski sky sly sob son sow soy spa
spy sum sun tab tag tan tap tar tax tea ten the tie tin tip toe ton top tow toy try tub tug two urn
use van vat vet vow wag war was wax way web wed wet who why wig win wit wok won yak yam yes yet yew
you zap zip

able ache acid acre aged also arch arms army atom aunt back bail bait bake bald bale balm band bang
bank bare bark barn base bash bath bead beak beam bean bear beat belt bend bent best bike bind bird
bite blot blow blue blur boar boat body boil bold bolt bond bone bore born both bowl brag bran brew
brim brow buck bulk bump bunk burn bush busy cafe cage cake calf calm came camp cane cape card care
carp cart case cash cast cave chap chat chef chew chin chip chop city clam clan clap claw clay clip
clog club clue coal coat code coil coin cold colt comb come cone cope copy cord core cork corn cost
cove crab cram crew crib crop crow cube curb cure curl cute dame damp dare dark darn dart dash date
dawn deaf deal dear debt deck dent desk dial dice diet dime dine dirt dish dive dock dome done dose
dove down doze drag draw drew drip drop drum duck duel duet duke dune dusk dust duty each earn east
easy echo edit envy epic exam exit face fact fade fail fair fake fame fang farm fast fate fawn fear
feat felt fern file film find fine fire firm fish fist five flag flap flat flaw flea fled flew flip
flow foal foam foil fold folk fond font fork form fort four fowl frog from fuel fund fuse gain gale
game gate gave gaze gear gift girl give glad glen glow glue gnat gnaw goal goat gold golf gone gown
grab gray grew grid grim grin grip grow gulf gulp gust hail hair half halo halt hand hang hard hare
harm harp haul have hawk haze head heal heap hear heat held helm help herb herd hero hide hike hint
hire hive hold hole holy home honk hope horn hose host hour howl huge hunt hurt husk icon idea idle
inch into iron isle item jade jail join joke jolt jump junk just kale kelp kept kiln kind king kite
knew knit knob knot know lace lack lady laid lair lake lamb lamp land lane lard lark last late lawn
lazy lead leaf leak lean leap left lend lens lent liar lick life lift like limb lime limp line link
lint lion list live load loaf loan lock loft lone long lord lore lose lost loud love luck lump lung
lure lurk lush lute lynx made maid mail main make male malt mane many mare mark mash mask mast mate
maze meal mean meat melt mend menu mice mild mile milk mind mine mink mint mist moan moat mode mold
mole monk more most moth move much mule must mute myth nail name navy near neat neck nest news newt
next nice node nose note oath obey once only opal open oval oven over pace pack page paid pail pain
pair pale palm pane park part past path pave pawn peak pear peat peck pest pick pier pile pine pink
pint plan play plot plow plug plum plus poem poet poke pole pond pony pore pork port pose post pour
pray prey pure push quit quiz race rack raft rage raid rail rain rake ramp rang rank rash rate read
real reap rely rent rest rice rich ride rind ring rink ripe rise risk road roam robe rock rode role
rope rose rosy ruby rude ruin rule rung rush rust sack safe sage said sail sake sale salt same sand
sane sang sank save scan scar seal seam seat self send sent shed shin ship shoe shop shot show shut
sick side sift sigh sign silk sing sink site size skim skin skip slab slam slap sled slid slim slip
slot slow slug snap snip snow snug soak soap soar sock soda sofa soft soil sold sole some song sore
sort soul soup sour span spin spot spun spur star stay stem step stew stir stop such suit sung sunk
sure surf swam swan swap sway swim tack tail take tale talk tame tank tape task teak teal team tear
tend term than thaw them then they thin this thud tick tide tidy tied tile time tiny tire toad toil
told tomb tone tore torn tour town tram trap tray trim trio trip true tuba tube tuck tuna tune turf
turn tusk twig twin type undo unit upon urge used vain vane vase vast veil vein vent verb very vest
view vine vole vote wade wage wail wait wake walk wand wane want ward warm warn warp wash wasp wave
wavy weak wear weld went west what when whim whip wick wide wife wild wilt wind wine wing wink wipe
wire wise wish wisp with woke wolf word wore work worm worn wove wrap wren yard yarn yawn year yelp
yoga yolk your zero zest zinc zone

about above acorn actor adore adult after agent agile aisle album alert alien alike alive aloft
alone along aloud amber amble ample angel anger angle ankle apron argue arise aside aspen audio
avoid awoke bacon badge bagel baker basic basil basin batch bathe baton beach beard beast began
begin begun being below bench birch birth bison black blade blame bland blank blast blaze bleak
bleat blend blind blink block blond blown blunt blush board boast bonus bound brace braid brain
brake brand brave bread break brick bride brief brine bring brink brisk broad broil broke broth
brown brush build built bunch burnt burst cabin cable camel candy canoe cargo carol carve cause
cedar chain chair chalk champ chant charm chart chase cheap cheat chest chief child chime chimp
china chirp choir chord chore chose chunk churn chute cider claim clamp clash clasp clean clear
clerk climb cling cloak clone close cloth cloud clove clown clump coast cobra comet coral could
count court cover craft cramp crane crank crash crate crave crawl crazy creak cream crept crest
cried crime crisp croak crowd crown crumb crush crust curly curve daily dairy daisy dance dealt
decay delay delta depth diary diner dirty ditch diver dough dozen draft drain drake drank drape
drawn dream drift drink drive drone drove dusty dwarf early earth ebony empty enjoy entry equal
extra fable faint fairy faith false fancy fault feast fetch field fiery fight final finch first
flair flake flame flank flare flash flask flesh flick fling flint float flock flora flour flown
fluid flung flush flute focus force forge forth forty found frame frank fresh fried frond front
frost frown froze fruit fudge ghost giant given glade gland glare gleam glide glint globe glove
gnome gourd grace grade grain grand grant grape graph grasp grate grave gravy graze great grief
grime grind groan group grove growl grown grunt guard guest guide habit handy hardy haste hasty
haunt haven hazel heard heart heavy heron hiker hinge hoist honey horse hotel hound house hover
human humid ideal image index inlet ivory joint joker judge juice knife large laser latch later
laugh layer leafy learn leash least lemon light lived liver lodge lofty lover lower lucky lunar
lunch lyric magic major maker mango maple march marsh match maybe mayor meant medal melon mercy
metal might mince miner minor minus mirth misty model moist money month moral mound mount mouse
mouth movie music night noble noise north novel nurse ocean often olive opera orbit organ other
ought ounce outer owner paint panel panic party paste patch pause peach pearl pecan pedal perch
petal phase phone piano pilot pinch pitch place plaid plain plane plank plant plate plead pluck
plumb plume plush poach point poise polar porch pouch pound power prank prawn price pride prime
print prism prize prone prose proud prove prowl prune pulse punch purse quail quart quest quick
quiet quilt quite quote radio rainy raise ranch range rapid raven reach react ready realm reign
relax relay reply rhyme ridge rifle right rinse ripen risen risky rival roast robin rocky rough
round route royal rusty sandy sauce scale scalp scant scare scarf scent scone scope score scorn
scout scrap scrub shade shady shaft shake shame shape shard share shark sharp shave shawl shelf
shift shine shiny shirt shock shone shore short shout shove shown shred shrew shrub shrug since
siren skate skirt slant slate slept slice slick slide slime sling slope sloth smart smile smoke
snack snail snake snare sneak snore snort snout snowy solar solid solve sound south space spade
spare spark speak spear speck spend spent spice spike spine spire spite split spoil spoke spore
sport spout spray sprig stack stage stain stair stake stale stalk stamp stand stare stark steak
steal steam stern stick sting stock stole stomp stone stony store stork storm story stove strap
straw stray strip strum stuck study stump stung style sugar super swamp swarm swear sweat swept
swift swine swing swipe swirl sword swore sworn swung syrup table taken talon tango teach thank
their thick thief thing think third thorn those threw throw thumb thyme tidal tiger timer tired
today token tonic topic torch touch tough towel tower trace track trade trail train tramp trash
tread trend trial tribe trick tried truce truck trunk tulip tuner twice twine twirl ultra uncle
under unite until urban valid value vault verbs video vinyl viola vital vocal voice vowel wafer
wagon waist waltz waste watch water weary whale wheat while whirl whisk white whole width witch
woman world worth would wound woven wrist write wrong wrote yacht yearn yeast yield young youth
zebra
