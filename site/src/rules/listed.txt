aah abs ace act add ado ads aft age ago aha aid ail aim air alb ale all alp alt amp and ant any ape
app apt arc are ark arm art ash ask asp ass ate auk ave awe awl awn axe aye baa bad bag bah ban bap
bar bat bay bed bee beg bet bey bib bid big bin bio bit biz boa bob bod bog boo bop bot bow box boy
bra bro brr bub bud bug bum bun bur bus but buy bye cab cad cal cam can cap car cat caw cay chi cob
cod cog col con coo cop cos cot cow cox coy cry cub cud cue cup cur cut dab dad dag dam day deb def
den dew did die dig dim din dip dis dob doc doe dog don dos dot dry dub dud due dug duh dun duo dye
ear eat ebb ecu eek eel eff egg ego eke elf elk ell elm emo ems emu end ens eon era ere erg err eta
eve ewe eye fab fad fan far fat fax fay fed fee fem fen few fey fez fib fie fig fin fir fit fix flu
fly fob foe fog fop for fox fro fry fug fum fun fur gab gad gag gal gap gar gas gay gee gel gem gen
get gif gig gin git gnu gob god goo got gum gun gut guv guy gym had hag haj ham hap has hat haw hay
hem hen hep her hew hex hey hid hie him hip his hit hmm hob hod hoe hog hon hop hot how hub hue hug
huh hum hut ice icy ids ifs ilk ill imp ink inn ins ion ire irk ism its ivy jab jag jam jar jaw jay
jet jib jig job jog jot joy jug jut keg ken key kid kin kip kit lab lac lad lag lam lap lat lav law
lax lay lea led lee leg lei let lib lid lie lip lit lob log loo lop lot low lox lug lye mac mad mag
mam man map mar mas mat maw max may med meg meh men met mew mic mid mil mix mob mod mom moo mop mot
mow mud mug mum mun mus nab nae nag nah nap nay nee net new nib nil nip nit nix nob nod non nor nos
not now nth nub nun nus nut oaf oak oar oat obi och odd ode off oft ohm oho ohs oik oil old ole oms
one oof ooh ope ops opt orb orc ore our out ova owe owl own pad pah pal pan pap par pas pat paw pay
pea pee peg pen pep per pet pew phi pic pie pig pin pip pit pix ply pod poi pol pom poo pop pot pow
pox pro pry psi pub pud pug pun pup pus put pyx qua rad rag rah ram ran rap rat raw ray rec red
ref reg rem rep res rev rho rib rid rig rim rip rob rod roe rot row rub rue rug rum run rut rye sac
sad sag sap sat saw sax say sea sec see sen set sew sex she shh shy sic sim sin sip sir sis sit six
ska ski sky sly sob soc sod sol son sop sot sou sow soy spa spy sty sub sue sum sun sup tab tad tag
tam tan tap tar tat tau tax tea ted tee ten the tho thy tic tie til tin tip toe tog tom ton too top
tor tot tow toy try tsk tub tug tum tun tut tux two ugh ump uni ups urn use vac van var vat veg vet
vex via vie vim vow wad wag wan war was wax way web wed wee wen wet who why wig win wit wiz woe wok
won woo wot wow wry xis yak yam yap yaw yay yea yen yep yer yes yet yew yin yip yob yon you yow yuk
yum yup zap zed zen zip zit zoo

abbe abed abet able ably abut aced aces ache achy acid acme acne acre acts adds adze afar agar aged
ages agog ague ahem ahoy aide aids ails aims airs airy ajar akin alas albs ales alga ally alms aloe
alps also alto alts alum amen amid ammo amok amps anew ankh anon ante anti ants aped apes apex apps
apse aqua arch arcs area ares aria arid arks arms army arts arty arum ashy asks asps atom atop auks
aunt aura auto aver avid avow away awed awes awls awns awry axed axes axis axle axon ayah ayes baas
babe baby back bade bags baht bail bait bake bald bale balk ball balm band bane bang bani bank bans
baps barb bard bare barf bark barn bars base bash bask bass bast bate bath bats baud bawd bawl bays
bead beak beam bean bear beat beau beck beds beef been beep beer bees beet begs bell belt bend bent
berg berk berm best beta bets bevy beys bias bibs bide bids bier biff bike bile bilk bill bind bins
biog bios bird bite bits blab blag blah blat bled blew blip blob bloc blog blot blow blue blur boar
boas boat bobs bock bode bods body bogs boil bola bold bole boll bolt bomb bond bone bong bonk bony
boob book boom boon boor boos boot bops bore born bosh boss both bots bout bowl bows boxy boys bozo
brad brae brag bran bras brat bray bred brew brie brig brim bros brow bubo bubs buck buds buff bugs
bulb bulk bull bumf bump bums bung bunk buns bunt buoy burg burl burn burp burr burs bury bush busk
buss bust busy buts butt buys buzz byes byre byte cabs cads cafe caff cage cake calf calk call calm
came camp cams cane cans cant cape capo caps card care carp cars cart case cash cask cast cats cave
caws cays ceca cede cell cent cert chad chai chap char chat chef chew chic chin chip chis chit choc
chop chow chub chug chum ciao cine cite city clad clam clan clap claw clay clef clew clip clod
clog clop clot cloy club clue coal coat coax cobs coca coco coda code cods coed cogs coho coif coil
coin coir coke cola cold cols colt coma comb come comp cone conk cons cony cook cool coop coos coot
cope cops copy cord core cork corm corn cosh cost cosy cote cots coup cove cowl cows cozy crab crag
cram crap craw cray cred crew crib crop crow crud crux cube cubs cuds cued cues cuff cull cult cups
curb curd cure curl curs curt cusp cuss cute cuts cyan cyst czar dabs dace dado dads daft dags dais
dale dame damn damp dams dang dank dare dark darn dart dash data date daub dawn days daze dead deaf
deal dean dear debs debt deck deed deem deep deer deft defy deli dell demo dens dent deny derv desk
dewy dhow dial dibs dice dido died dies diet diff digs dike dill dime dims dine ding dink dins dint
dips dire dirk dirt disc dish disk ditz diva dive dobs dock docs dodo doer does doff doge dogs dole
doll dolt dome dona done dong dons doom door dopa dope dork dorm dory dose dosh doss dost dote doth
dots dour dove down doze dozy drab drag dram drat draw dray drew drip drop drub drug drum drys dual
dubs duck duct dude duds duel dues duet duff duke dull duly dumb dump dune dung dunk duns duos dupe
dusk dust duty dyed dyer dyes each earl earn ears ease east easy eats eave ebbs echo ecru ecus eddy
edge edgy edit eels effs egad eggs egos eked ekes elan elks ells elms else emir emit emos emus ends
envy eons epee epic eras ergo ergs errs erst espy etas etch euro even ever eves evil ewer ewes exam
exec exes exit expo eyed eyes face fact fade fads faff fail fain fair fake fall fame fang fans fare
farm faro fart fast fate fats faun faux fave fawn fays faze fear feat feds feed feel fees feet fell
felt fend fens fern fess fest feta fete feud fiat fibs fief fife figs file fill film filo find fine
fink fins fire firm firs fish fist fits five fizz flab flag flak flan flap flat flaw flax flay flea
fled flee flew flex flip flit floe flog flop flow flub flue flux foal foam fobs foes fogs fogy foil
fold folk fond font food fool foot fops fora ford fore fork form fort foul four fowl foxy frag
frat fray free fret frig frog from fuel full fume fums fumy fund funk furl furn furs fury fuse fuss
futz fuzz gabs gads gaff gaga gags gain gait gala gale gall gals game gamy gang gaol gape gaps garb
gars gash gasp gate gave gawd gawk gawp gays gaze gear geed geek gees geld gels gems gene gens gent
germ gets ghat ghee gibe gift gigs gild gill gilt gimp gins gird girl giro girt gist gite gits give
glad glam glee glen glib glob glop glow glue glum glut gnat gnaw gnus goad goal goat gobs gods goer
goes gold golf gone gong gonk good goof goon goop gore gorp gory gosh goth gout gown grab grad gram
gran gray grep grew grey grid grim grin grip grit grog grok grow grub grue guff gulf gull gulp gums
gunk guns guru gush gust guts guvs guys gyms gyro gyve hack haft hags hail hair hajj hake hale half
hall halo halt hams hand hang hank hard hare hark harm harp hart hash hasp hast hate hath hats haul
have hawk haws hays haze hazy head heal heap hear heat heck heed heel heft heir held hell helm help
heme hemp hems hens herb herd here hero hers hews hick hide hied hies high hike hill hilt hims hind
hing hint hips hire hiss hist hits hive hiya hoax hobo hobs hock hods hoed hoer hoes hogs hoke hold
hole hols holy home hone honk hons hood hoof hook hoop hoot hope hops hora horn hose host hots hour
hove howl hows hubs hued hues huff huge hugs hula hulk hull hump hums hung hunk hunt hurl hurt hush
husk huts hymn hype hypo iamb ibex ibis iced ices icky icon idea idem ides idle idly idol iffy ilea
ilia ilks ills imam imps inch info inks inky inns into ions iota iris irks iron isle isms itch item
jabs jack jade jags jail jamb jams jape jars jato java jaws jays jazz jean jeep jeer jeez jell jerk
jest jets jibe jibs jiff jigs jilt jink jinn jinx jive jobs jock joey jogs john join joke jolt josh
jots jowl joys judo jugs jump junk jury just jute juts kale kart kayo keel keen keep kegs kelp keno
kens kepi kept kerb keys khan kick kids kill kiln kilo kilt kind kine king kink kips kiss kite kith
kits kiwi knee knew knit knob knot know koan kohl kola kook labs lace lack lacy lade lads lady lags
laid lain lair lake lama lamb lame lamp lams land lane lank laps lard lark lase lash lass last late
lath lats laud lava lave lavs lawn laws lays laze lazy lead leaf leak lean leap leas lech leek leer
lees left legs leis lend lens lent less lest lets levy lewd liar lice lick lido lids lied lief lien
lies lieu life lift like lilo lilt lily limb lime limn limo limp limy line ling link lino lint lion
lips lira lire lisp list lite live load loaf loam loan lobe lobs loci lock loco lode loft loge logo
logs logy loin loll lone long look loom loon loop loos loot lope lops lord lore lorn lose loss lost
lots loud lour lout love lows luau lube luck ludo luff luge lugs lull lulu lump lung lure lurk lush
lust lute lynx lyre mace mach macs made mads magi mags maid mail maim main make male mall malt mama
mams mane mans many maps mare mark marl mars mart mash mask mass mast mate math mats maul maws maxi
mayo maze mead meal mean meat meed meek meet mega megs meld melt meme memo mend menu meow mere mesa
mesh mess meta mete mewl mews mica mice mics midi mien miff mike mild mile milk mill mils milt mime
mind mine mini mink mint minx mire miry miss mist mite mitt moan moat mobs mock mode mods moil mojo
mold mole moll molt moms monk mono mood moon moor moos moot mope mops more morn mosh moss most mote
moth mots moue move mows much muck muff mugs mule mull mums mung murk muse mush musk muss must mute
mutt myna myth naan nabs naff nags naif nail name nape naps narc nark nary nave navy nays neap near
neat neck need neon nerd nest nets nevi news newt next nibs nice nick niff nigh nine nips nits nobs
node nods noel noes noir none nook noon nope norm nose nosh nosy note noun nous nova nowt nubs nude
nuke null numb nuns nuts oafs oaks oars oath oats obey obis obit oboe odds odes odor offs ogle ogre
ohms oiks oils oily oink okay okra oleo oles omen omit once ones only onto onus onyx oohs oops ooze
oozy opal oped open opes opts opus oral orbs orcs ores orzo ouch ours oust outs ouzo oval oven over
ovum owed owes owls owns oxen pace pack pact pacy pads page paid pail pain pair pale pall palm pals
pane pang pans pant papa paps para pare park pars part pass past pate path pats pave pawl pawn paws
pays peak peal pear peas peat peck pecs peed peek peel peen peep peer pees pegs peke pelf pelt pend
pens pent peon peps perk perm pert perv peso pest pets pews phat phew phis pica pick pics pied pier
pies pigs pike pile pill pimp pine ping pink pins pint pipe pips pita pith pits pity plan plat play
plea pleb plod plop plot plow ploy plug plum plus pock pods poem poet poke poky pole poll polo pols
poly pomp poms pond pone pong pony pooh pool poop poor poos pope pops pore pork port pose posh poss
post posy pots pouf pour pout pram prat pray prep prey prig prim prob prod prof prom prop pros prow
psis psst pubs puce puck puds puff pugs puke pule pull pulp puma pump punk puns punt puny pupa pups
pure purl purr push puss puts putt putz pyre quad quay quid quin quip quit quiz race rack racy rads
raft raga rage rags raid rail rain rake ramp rams rand rang rank rant raps rapt rare rash rasp rate
rats rave rays raze razz read real ream reap rear redo reds reed reef reek reel refs rein rely rems
rend rent reps rest revs rhea rhos rial ribs rice rich rick ride rids rife riff rift rigs rile rill
rime rims rind ring rink riot ripe rips rise risk rite rive road roam roan roar robe robs rock rode
rods roes roil role roll romp rood roof rook room root rope ropy rose rosy rota rote rots roue rout
roux rove rows rube rubs ruby ruck rude rued rues ruff rugs ruin rule rump rums rune rung runs runt
ruse rush rusk rust ruts sack sacs safe saga sage sago sags said sail sake sale salt same sand sane
sang sank sans saps sari sash sass sate save saws says scab scad scag scam scan scar scat scow scud
scum seal seam sear seas seat secs sect seed seek seem seen seep seer sees self sell semi send sens
sent sere serf sets sett sewn sews sexy shad shag shah sham shay shed shes shew shim shin ship shiv
shod shoe shoo shop shot show shun shut sick sics side sift sigh sign silk sill silo silt sims sine
sing sink sins sips sire sirs site sits size skew skid skim skin skip skis skit skua slab slag slam
slap slat slaw slay sled slew slid slim slip slit slob sloe slog slop slot slow slue slug slum slur
smog smug smut snag snap snip snit snob snog snot snow snub snug soak soap soar sobs sock soda sods
sofa soft soil sold sole solo sols some song sons soon soot sops sore sort sots souk soul soup sour
sous sown sows spam span spar spas spat spay spec sped spew spin spit spiv spot spry spud spun spur
stab stag star stat stay stem step stet stew stir stop stow stub stud stun subs such suck suds sued
sues suet suit sulk sumo sump sums sung sunk suns sups sure surf suss swab swag swam swan swap
swat sway swig swim swiz swot swum sync tabs tack taco tact tads tags tail take talc tale tali talk
tall tame tamp tams tang tank tans tape taps tare tarn taro tarp tars tart task tats taus taut taxi
teak teal team tear teas teat tech teds teed teem teen tees tell temp tend tens tent term tern
test text than that thaw thee them then thew they thin this thou thru thud thug thus tick tics tide
tidy tied tier ties tiff tile till tilt time tine ting tins tint tiny tips tire tizz toad toed toes
toff tofu toga togs toil toke told tole toll tomb tome toms tone tong tons tony took tool toot topi
tops tore torn tors tort tosh toss tote tots tour tout town tows toys trad tram trap tray tree trek
trey trig trim trio trip trod trot trow troy true trug tuba tube tubs tuck tuft tugs tums tuna tune
tuns turf turn tush tusk tuts tutu twas twee twig twin twit twos tyke type typo tyre tyro ugly ulna
umps undo unis unit unto upon urea urge uric urns used user uses vacs vain vale vamp vane vans vape
vars vary vase vast vats veal veep veer veil vein vela veld vend vent verb vert very vest veto vets
vial vibe vice vied vies view vile vine vino viol visa vise vita viva vlog void vole vols volt vote
vows wack wade wadi wads waft wage wags waif wail wain wait wake wale walk wall wand wane want ward
ware warm warn warp wars wart wary wash wasp wast watt wave wavy waxy ways weak weal wean wear webs
weds weed week ween weep weer wees weft weir weld well welt wend wens went wept were west wets wham
what whee when whet whew whey whim whip whir whit whiz whoa whom whop whup whys wick wide wife wifi
wigs wiki wild wile will wilt wily wimp wind wine wing wink wino wins winy wipe wire wiry wise wish
wisp wist with wits wive woad woes woke woks wold wolf womb wonk wont wood woof wool woos word wore
work worm worn wort wove wows wrap wren writ wuss yaks yams yang yank yaps yard yarn yawl yawn yaws
yeah year yeas yegg yell yelp yens yeps yest yeti yews yipe yips yobs yoga yogi yoke yolk yore your
yowl yuan yuck yuks yule yups yurt zany zaps zeal zebu zeds zens zero zest zeta zinc zine zing zips
zits zone zoom zoos

aback abaft abase abash abate abbes abbey abbot abeam abets abhor abide abler abode abort about
above abuse abuts abuzz abyss ached aches achoo acids acing acmes acorn acres acrid acted actor
acute adage adapt added adder addle adept adieu adios adman admen admin admit admix adobe adopt
adore adorn adult adzes aegis aerie affix afire afoot afoul after again agape agate agave agent
aggro agile aging aglow agony agree ahead aided aides ailed aimed aired aisle aitch alack alarm
album alder alert algae algal alias alibi alien align alike alive alkyd allay alley allot allow
alloy aloes aloft aloha alone along aloof aloud alpha altar alter altos alums amass amaze amber
ambit amble amend amide amigo amino amiss amity among amour ample amply amuse anent angel anger
angle angry angst anime anion anise ankhs ankle annex annoy annul anode anons anted antes antic
antis antsy anvil aorta apace apart aphid aping apish apple apply apron apses apter aptly aquas
arbor arced ardor areal areas arena argon argot argue arias arise armed armor aroma arose arras
array arrow arson artsy arums ascot ashed ashen ashes aside asked askew aspen aspic assay asses
asset aster astir atilt atlas atoll atoms atone atria attar attic audio audit auger aught augur
aunts aural auras autos auxin avail avast avers avert avian avoid avows await awake award aware
awash awful awing awoke axial axing axiom axles axons ayahs azure baaed babel babes baccy backs
bacon badge badly bagel baggy bahts bails bairn baits baize baked baker bakes balds baldy baled
baler bales balks balky balls bally balms balmy balsa banal bands bandy banes bangs banjo banks
banns barbs bards bared barer bares barfs barge barks barmy barns baron barre basal based baser
bases basic basil basin basis basks basso baste batch bated bates bathe baths batik baton batty
bauds bawds bawdy bawls bayed bayou beach beads beady beaks beams beans beard bears beast beats
beaus beaut bebop becks bedim beech beefs beefy beeps beers beery beets befit befog began begat
beget begin begot begum begun beige being belay belch belie belle bells belly below belts bench
bends bendy bents beret bergs berks berms berry berth beryl beset besom besot bests betas betel
bevel bevvy bezel bhaji bible bicep biddy bides bidet biers biffs bight bigot bijou biked biker
bikes bilge bilks bills billy bimbo binds binge bingo biped birch birds birth bison biter bites
bitty blabs black blade blags blahs blame bland blank blare blase blast blats blaze bleak blear
bleat bleed bleep blend bless blimp blind bling blini blink blips bliss blitz bloat blobs block
blocs blogs bloke blond blood bloom bloop blots blown blows blowy blued bluer blues bluet bluff
blunt blurb blurs blurt blush board boars boast boats bobby boded bodes bodge boffo bogey boggy
bogie bogus boils boink bolas boles bolls bolts bolus bombs bonce bonds boned bones bongo bongs
bonks bonny bonus boobs booby booed books booms boons boors boost booth boots booty booze boozy
borax bored borer bores borne boron bosom bossy botch bough bound bouts bowed bowel bower bowls
boxed boxer boxes bozos brace bract brads braes brags braid brain brake brand brash brass brats
brave bravo brawl brawn brays braze bread break bream breed breve brews bribe brick bride brief
brier brigs brill brims brine bring brink briny brisk broad broil broke bronc brood brook broom
broth brown brows bruin bruit brunt brush brute bucks buddy budge buffs buggy bugle build built
bulbs bulge bulgy bulks bulky bulls bully bumph bumps bumpy bunch bunco bungs bunks bunny bunts
buoys burbs burgh burgs burka burls burly burns burnt burps burqa burro burrs bursa burst busby
bused buses bushy busks busts busty butch butte butts butty buxom buyer bylaw byres bytes byway
cabal cabby caber cabin cable cacao cache cacti cadet cadge cadre cafes caffs caged cages cagey
cairn caked cakes calks calla calls calms calve calyx camel cameo camps campy canal candy caned
caner canes canny canoe canon canst canto cants caped caper capes capon capos carat carbs cards
cared carer cares caret cargo carny carob carol carom carpi carps carry carts carve cased cases
casks caste casts catch cater catty caulk cause caved caver caves cavil cawed cease cecal cecum
cedar ceded ceder cedes celeb cello cells cents certs chads chafe chaff chain chair chalk champ
chant chaos chaps chard charm chars chart chary chase chasm chats cheap cheat check cheek cheep
cheer chefs chemo chert chess chest chews chewy chick chide chief child chili chill chime chimp
china chine chino chins chips chirp chits chive chivy chock chocs choir choke chomp chops
chord chore chose chows chubs chuck chugs chump chums chunk churl churn chute chyme ciaos cider
cigar cilia cinch circa cirri cited cites civet civic civil clack claim clamp clams clang clank
clans claps clash clasp class claws clean clear cleat clefs cleft clerk clews click cliff climb
clime cling clink clips cloak clock clods clogs clomp clone clonk clops close cloth clots
cloud clout clove clown cloys clubs cluck clued clues clump clung clunk coach coals coast coats
cobra cocci cocky cocoa cocos codas coded coder codes codex coeds cohos coifs coils coins coked
cokes colas colds coley colic colon color colts comas combo combs comer comes comet comfy comic
comma compo comps conch condo coned cones conga conic conks cooed cooks cools coops coots
copay coped copes copra copse coral cords cored corer cores corgi corks corms corns corny costs
cotes couch cough could count coupe coups court coven cover coves covet covey cowed cower cowls
coxed coxes coyer coyly coypu cozen crabs crack craft crags cramp crams crane crank crape craps
crash crass crate crave crawl craws crays craze crazy creak cream credo creed creek creel creep
creme crepe crept cress crest crews cribs crick cried crier cries crime crimp crisp croak crock
croft crone crony crook croon crops cross croup crowd crown crows crude cruel cruet cruft crumb
cruse crush crust crypt cubed cuber cubes cubic cubit cuffs cuing culls cults cumin cupid cuppa
curbs curds cured curer cures curia curie curio curls curly curry curse curve curvy cushy cusps
cuter cutey cutie cutup cycle cynic cysts czars daces dacha daddy daffy daily dairy daisy dales
dally dames damns damps dance dandy dangs dared darer dares darns darts dated dater dates datum
daubs daunt davit dawns dazed dazes deals dealt deans dears deary death debar debit debts debug
debut decaf decal decay decks decor decoy decry deeds deems deeps defer defog degas deice deify
deign deism deist deity delay delft delis dells delta delve demob demon demos demur denim dense
dents depot depth derby desks deter detox deuce devil dhoti dhows dials diary diced dices dicey
dicta didst diets diffs digit diked dikes dills dilly dimer dimes dimly dinar dined diner dines
dingo dings dingy dinky diode dippy dipso direr dirge dirks dirty disco discs dishy disks ditch
ditsy ditto ditty divan divas dived diver dives divot divvy dizzy dobro docks dodge dodgy dodos
doers doffs doges doggy dogie dogma doily doing doled doles dolls dolly dolor dolts domed domes
donas dongs donor dooms doors doped doper dopes dopey dorks dorky dorms dosed doses doted doter
dotes dotty doubt dough douse doves dowdy dowel dower downs downy dowry dowse doyen dozed dozen
dozes drabs draft drags drain drake drama drams drank drape drawl drawn draws drays dread dream
drear dregs dress dried drier dries drift drill drink drips drive droid droll drone drool droop
drops dross drove drown drubs drugs druid drums drunk drupe dryad dryer dryly ducal ducat duchy
ducks ducky ducts duded dudes duels duets duffs dukes dulls dully dumbo dummy dumps dumpy dunce
dunes dungs dunks dunno duped duper dupes duple durst durum dusky dusts dusty dutch duvet dwarf
dweeb dwell dwelt dyers dying eager eagle eared earls early earns earth eased easel eases eaten
eater eaves ebbed ebony echos eclat edema edged edger edges edict edify edits educe eerie effed
egged egret eider eight eject eking eland elate elbow elder elect elegy elfin elide elite elope
elude elver elves email embed ember emcee emend emery emirs emits emoji emote empty enact ended
endow endue enema enemy enjoy ennui ensue enter entry envoy epees epics epoch epoxy equal equip
erase erect ergot erode erred error eruct erupt essay ester ether ethic ethos ethyl etude euros
evade evens event every evict evils evoke ewers exact exalt exams excel execs exert exile exist
exits expat expel expos extol extra exude exult exurb fable faced faces facet facts faddy faded
fades faffs fails faint fairs fairy faith faked faker fakes fakir falls false famed fancy fangs
fanny farad farce fared fares farms farts fasts fatal fated fates fatso fatty fatwa fault fauna
fauns faves favor fawns faxed faxes fayer fazed fazes fears feast feats fecal feces feeds feels
feign feint fella fells felon felts femur fence fends feral ferns ferny ferry fests fetal fetch
feted fetes fetid fetus feuds fever fewer fiats fiber fibre fiche fichu ficus fiefs field fiend
fiery fifer fifes fifth fifty fight filch filed filer files filet fills filly films filmy filth
final finch finds fined finer fines finis finks finny fired firer fires firms first firth fishy
fists fitly fiver fives fixed fixer fixes fizzy fjord flack flags flail flair flake flaky flame
flank flans flaps flare flash flask flats flaws flays fleas fleck flees fleet flesh flick flied
flier flies fling flint flips flirt flits float flock floes flogs flood floor flops flora floss
flour flout flown flows flubs flues fluff fluid fluke fluky flume flung flunk flush flute flyby
foals foams foamy focal focus foggy foils foist folds folic folio folks folly fonts foods fools
foots footy foray force fords fores forge forgo forks forms forte forth forts forty forum fossa
fouls found fount fours fowls foxed foxes foyer frack frags frail frame franc frank frats fraud
frays freak freed freer frees fresh frets friar fried fries frigs frill frisk fritz frizz frock
frogs frond front frosh frost froth frown froze fruit frump fryer fudge fuels fugal fuggy fugue
fulls fully fumed fumes funds fungi funks funky funny furls furor furry furze fused fusee fuses
fussy fusty futon fuzzy gabby gable gaffe gaffs gaily gains gaits galas gales galls gamed gamer
games gamin gamma gammy gamut gangs ganja gaped gapes garbs gases gasps gassy gated gates gator
gaudy gauge gaunt gauze gauzy gavel gawks gawky gawps gayer gazed gazer gazes gears gecko geeks
geeky geese gelds gelid genes genie genii genre gents genus geode germs getup ghats ghost ghoul
giant gibed gibes giddy gifts gilds gills gilts gimme gimps gimpy girds girls girly giros girth
girts gites given giver gives gizmo glace glade glads gland glans glare glass glaze gleam glean
glens glide glint glitz gloat globe globs gloom glory gloss glove glows glued glues gluey gluts
glyph gnarl gnash gnats gnaws gnome goads goals goats godly goers gofer going golds golfs golly
gonad goner gongs gonks gonna gonzo goods goody gooey goofs goofy goons goose gored gores gorge
gorps gorse goths gotta gouge gourd gouty gowns grabs grace grade grads graft grail grain grams
grand grans grant grape graph grasp grass grate grave gravy grays graze great grebe greed green
greet greps grids grief grill grime grimy grind grins gripe grips grist grits groan groat groin
groks groom grope gross group grout grove growl grown grows grubs gruel grues gruff grump grunt
guano guard guava guess guest guide guild guile guilt guise gulag gulch gulfs gulls gully gulps
gumbo gummy gunge gungy gunky gunny guppy gurus gushy gussy gusto gusts gusty gutsy gutty guyed
gyros gyved gyves habit hacks hadst hafts haiku hails hairs hairy hajji hakes halal haled haler
hales halls halon halos halts halve hammy hands handy hangs hanks haply happy hardy hared harem
hares harks harms harps harpy harry harsh harts hasps haste hasty hatch hated hater hates hauls
haunt haven haves havoc hawed hawks hayed hazed hazel hazer hazes heads heady heals heaps heard
hears heart heath heats heave heavy hedge heeds heels hefts hefty heirs heist helix hello helms
helot helps helve hence henna herbs herds heron hertz hewed hewer hexed hexes hicks hided hider
hides highs hiked hiker hikes hills hilly hilts hinds hinge hings hints hippo hippy hired hires
hitch hived hives hoard hoary hobby hobos hocks hoers hogan hoick hoist hoked hokes hokey hokum
holds holed holes holey holly homed homer homes homey honed honer hones honey honks honor hooch
hoods hooey hoofs hooks hooky hoops hoots hoped hopes horas horde horns horny horse hosed hoses
hosts hotel hotly hound houri hours house hovel hover howdy howls hubby huffs huffy huger hulas
hulks hulls human humid humor humph humps humus hunch hunks hunky hunts hurls hurry hurts husks
husky hussy hutch hydra hydro hyena hying hymen hymns hyped hyper hypes hypos iambi iambs icier
icily icing icons ictus ideal ideas idiom idiot idled idler idles idols idyll igloo ileum ilium
image imago imams imbue impel imper imply inane inapt inbox inced incur index indie inept inert
infer infix infra ingot inked inlay inlet inner innit input inset inter intro inure ionic iotas
irate irked irons irony isles islet issue itchy items ivied ivies ivory jabot jacks jaded jades
jails jambs jammy japan japed japes jatos jaunt jawed jazzy jeans jeeps jeers jello jells jelly
jemmy jenny jerks jerky jests jetty jewel jibed jibes jiffs jiffy jihad jilts jimmy jinks jinni
jived jives jocks joeys johns joins joint joist joked joker jokes jokey jolly jolts joule joust
jowls jowly joyed judge juice juicy julep jumbo jumps jumpy junco junks junta juror kapok kappa
kaput karat karma karts kayak kayos kazoo kebab keels keens keeps kepis ketch keyed khaki khans
kicks kicky kiddo kills kilns kilos kilts kinda kinds kines kings kinks kinky kiosk kited kites
kitty kiwis kluge klutz knack knave knead kneed kneel knees knell knelt knife knish knits knobs
knock knoll knots known knows knurl koala koans kolas kooks kooky korma kraal krill krona
krone kudos kudzu label labia labor laced laces lacks laded laden lades ladle lager laird lairs
laity lakes lamas lambs lamed lamer lames lamps lanai lance lands lanes lanky lapel lapin lapse
larch lards lardy large largo larks larva lased laser lases lasso lasts latch later latex lathe
laths latte lauds laugh laved laves lawns laxer laxly layer layup lazed lazes leach leads leafs
leafy leaks leaky leans leaps learn lease leash least leave ledge leech leeks leers leery lefts
lefty legal leggy legit lemma lemme lemon lemur lends lento leper lepta letup levee level lever
lexer lexis liars libel licit licks lidos liege liens lifer lifts light liked liken liker likes
lilac lilos lilts limbo limbs limed limes limey limit limns limos limps lined linen liner lines
lingo lings links lints linty lions lipid lippy lisle lisps lists liter lithe litre lived liven
liver lives livid llama llano loads loafs loamy loans loath lobar lobby lobed lobes local locks
locos locum locus lodes lodge lofts lofty loges logic login logon logos loins lolls lolly loner
longs looks looms loons loony loops loopy loose loots loped lopes lords loris lorry loser loses
lotto lotus lough lours louse lousy louts loved lover loves lovey lowed lower lowly loyal luaus
lubed lubes lucid lucks lucky lucre luffs luges lulls lulus lumps lumpy lunar lunch lunge lungs
lupus lurch lured lures lurgy lurid lurks lusts lusty lutes lying lymph lynch lyres lyric macaw
maced maces macho macro madam madly mafia magic magma magus maids mails maims mains maize major
maker makes males malls malts malty mamas mamba mambo mamma mammy maned manes manga mange mango
mangy mania manic manky manly manna manor manse manta maple march mares marge maria marks marry
marsh marts maser masks mason masts match mated mater mates matey maths matte matzo mauls mauve
maven maxed maxes maxim maxis maybe mayor mayst mazes meals mealy means meant meany meats meaty
mecca medal media medic meets melds melee melon melts memes memos mends menus meows mercy meres
merge merit merry mesas meson messy metal meted meter metes meths metre metro mewed mewls mezzo
micro middy midge midis midst miens miffs might miked mikes milch miler miles milks milky mills
milts mimed mimes mimic mince minds mined miner mines mingy minim minis minks minor mints minty
minus mired mires mirth misdo miser mists misty miter mites mitts mixed mixer mixes moans moats
mocha mocks modal model modem modes moggy mogul moils moire moist molar molds moldy moles molls
molly molts mommy money monks month mooch moods moody mooed moons moors moose moots moped moper
mopes mopey moral moray morel mores morns moron morph mosey mossy motel motes motet moths motif
motor motto moues mould mound mount mourn mouse mousy mouth moved mover moves movie mowed mower
moxie mucks mucky mucus muddy muffs mufti muggy mulch mulct mules mulls multi mummy mumps munch
mungs mural murks murky mused muses mushy music musky mussy musts musty muted muter mutes mutts
muzzy mynas myrrh myths naans nabob nacho nacre nadir naiad naifs nails naive naked named names
nanny napes nappy narcs narky nasal nasty natal natch natty naval navel naves navvy neaps nears
neath necks needs needy neigh nerds nerdy nerve nervy nests never nevus newel newer newly newsy
newts nexus nicer niche nicks niece niffy nifty night nimbi nimby nines ninja ninny ninth nippy
nisei niter nitro nixed nixes noble nobly nodal noddy nodes noels nohow noise noisy nomad nonce
nooks nooky noose norms north nosed noses notch noted notes nouns novae novas novel noway nubby
nuder nudes nudge nuked nukes nulls numbs nurse nutty nylon nymph oaken oakum oared oases oasis
oaten oaths obese obeys obits oboes occur ocean ocher ochre ocker octal octet odder oddly odium
odors odour offal offed offer often ogled ogler ogles ogres oiled oinks okapi okays okras olden
older oldie olive omega omens omits onion onset oohed oomph oozed oozes opals opens opera opine
oping opium opted optic orals orate orbit order organ oriel orris osier other otter ought ounce
ousts outdo outed outer outgo outre outta ouzos ovals ovary ovate ovens overs overt ovoid ovule
owing owlet owned owner oxbow oxide ozone paced pacer paces pacey packs pacts paddy padre paean
pagan paged pager pages pails pains paint pairs paled paler pales palls pally palms palmy palsy
panda panel panes pangs panic pansy panto pants papal papas paper pappy paras parch pared parer
pares parka parks parky parry parse parts party pasha passe pasta paste pasts pasty patch pates
paths patio patsy patty pause paved paves pawed pawls pawns payed payee payer peace peach peaks
peaky peals pearl pears peaty pecan pecks pedal peeks peels peens peeps peers peeve pekes pekoe
pelts penal pence pends penny peons peony peppy perch peril perks perky perms pervs pesky pesos
pesto pests petal peter petty pewee pewit phage phase phial phish phlox phone phony photo phyla
piano picks picky picot piece piers piety piggy piing piked piker pikes pilaf piled piles pills
pilot pimps pinch pined pines piney pings pinko pinks pinny pinon pinto pints pinup pious piped
piper pipes pipit pique piste pitas pitch pithy piton pitta pivot pixel pixie pizza place plaid
plain plait plane plank plans plant plash plate plats platy plays plaza plead pleas pleat plebe
plebs plied plies plods plonk plops plots plows ploys pluck plugs plumb plume plump plums plumy
plunk plush poach pocks poems poesy poets point poise poked poker pokes pokey polar poled poles
polio polka polls polyp polys ponds pones pongs pooch pooed poohs pools poops popes
poppa poppy porch pored pores porgy porky ports posed poser poses posit posse posts potty pouch
poufs pound pours pouts power poxes prams prang prank prate prats prawn prays preen preps preys
price prick pride pried prier pries prigs prime primp print prion prior prism privy prize probe
prods profs prole promo proms prone prong proof props prose prosy proud prove prowl prows proxy
prude prune psalm pseud pshaw psych pubes pubic pubis pucks pudgy puffs puffy puked pukes pukka
puled pules pulls pulps pulpy pulse pumas pumps punch punks punts pupae pupal pupil puppy puree
purer purge purls purrs purse pushy putts putty pwned pygmy pylon pyres pyxes pzazz quack quads
quaff quail quake quaky qualm quark quart quash quasi quays queen queer quell query quest queue
quick quids quiet quiff quill quilt quine quins quint quips quire quirk quirt quite quits quoin
quoit quota quote quoth rabbi rabid raced racer races racks radar radii radio radon rafts ragas
raged rages ragga raids rails rains rainy raise rajah raked rakes rally ramen ramie ramps ranch
randy ranee range rangy ranks rants rapid rared rarer rares rasps raspy rated rater rates ratio
ratty raved ravel raven raver raves rawer rayon razed razes razor reach react reads ready realm
reals reams reaps rearm rears rebel rebid rebus rebut recap recce recon recto recur redid redye
reeds reedy reefs reeks reels reeve refer refit regal regex rehab reign reins rejig relax relay
relic remap remit remix renal rends renew rents reorg repay repel reply reran rerun resat reset
resew resin resit resow rests retch retie retro retry reuse revel revue rewed rheas rheum rhino
rhyme rials riced ricer rices ricks rider rides ridge ridgy rifer riffs rifle rifts right rigid
rigor riled riles rills rimed rimes rinds rings rinks rinse riots ripen riper risen riser rises
risks risky rites ritzy rival rived riven river rives rivet riyal roach roads roams roans roars
roast robed robes robin robot rocks rocky rodeo roger rogue roils roles rolls roman romeo romps
rondo roods roofs rooks rooms roomy roost roots roped roper ropes roses rosin rotas rotor roues
rouge rough round rouse roust route routs roved rover roves rowan rowdy rowed rowel rower royal
rubes ruble rucks ruddy ruder ruffs rugby ruing ruins ruled ruler rules rumba rummy rumor rumps
runes rungs runic runny runts runty rupee rural ruses rushy rusks rusts rusty rutty saber sable
sabot sabra sacks sacra sadhu sadly safer safes sagas sager sages saggy sahib sails saint saith
salad sales sally salon salsa salts salty salve salvo samba sames samey sands sandy saner sangs
sappy saran sarge saris sarky sassy satay sated sates satin satyr sauce saucy sauna saute saved
saver saves savor savoy savvy sawed saxes scabs scads scags scald scale scalp scaly scamp scams
scans scant scare scarf scarp scars scary scats scene scent schmo schwa scion scoff scold scone
scoop scoot scope score scorn scour scout scowl scows scrag scram scrap scree screw scrim scrip
scrod scrog scrub scrum scuba scuds scuff scull scums scurf seals seams seamy sears seats sebum
sects sedan sedge sedgy seeds seedy seeks seems seeps seers segue seine seize sells semen semis
sends senna senor sense sepal sepia septa serer serfs serge serif serum serve servo setts setup
seven sever sewed sewer sexed sexes shack shade shads shady shaft shags shahs shake shaky shale
shall shalt shame shams shank shape shard share shark sharp shave shawl shays sheaf shear sheds
sheen sheep sheer sheet shelf shell shewn shews shied shier shies shift shill shims shine shins
shiny ships shire shirk shirr shirt shivs shoal shoat shock shoes shone shook shoos shoot shops
shore short shots shout shove shown shows showy shred shrew shrub shrug shuck shuns shunt shush
shuts shyer shyly sibyl sicko sicks sided sides sidle siege sieve sifts sighs sight sigma signs
silks silky sills silly silos silts silty since sines sinew singe sings sinks sinus sired siren
sires sisal sises sissy sitar sited sites sixes sixth sixty sized sizer sizes skate skeet skein
skews skids skied skier skies skiff skill skimp skims skins skint skips skirt skits skive skoal
skuas skulk skull skunk slabs slack slags slain slake slams slang slant slaps slash slate slats
slave slays sleds sleek sleep sleet slept slews slice slick slide slier slime slims slimy sling
slink slips slits slobs sloes slogs sloop slope slops slosh sloth slots slows slued slues slugs
slump slums slung slunk slurp slurs slush slyly smack small smart smash smear smell smelt smile
smirk smite smith smock smogs smoke smoky smote smurf smuts snack snafu snags snail snake snaky
snaps snare snarf snark snarl sneak sneer snick snide sniff snipe snips snits snobs snogs snood
snoop snoot snore snort snots snout snows snowy snubs snuff snugs soaks soaps soapy soars sober
socks sodas sofas softy soggy soils solar soled soles solid solos solve sonar songs sonic sonny
sooth sooty soppy sorer sores sorry sorta sorts sough souks souls sound soups soupy sours souse
south sowed sower space spade spake spams spank spans spare spark spars spasm spate spats spawn
spays speak spear speck specs speed spell spend spent sperm spews spice spicy spied spiel spies
spiff spike spiky spill spine spins spiny spire spiry spite spits spivs splat splay split spoil
spoke spoof spook spool spoon spoor spore sport spots spout sprat spray spree sprig sprog spuds
spume spumy spunk spurn spurs spurt sputa squab squad squat squib squid stabs stack staff stage
stags stagy staid stain stair stake stale stalk stall stamp stand stank staph stare stark stars
start stash state stats stave stays stead steak steal steam steed steel steep steer stein stems
steno steps stern stets stews stick sties stiff stile still stilt sting stink stint stirs stoat
stock stoic stoke stole stomp stone stony stood stool stoop stops store stork storm story stoup
stout stove stows strap straw stray strep strew stria strip strop strum strut stubs stuck studs
study stuff stump stung stunk stuns stunt style styli suave sucks sudsy suede suety sugar suing
suite suits sulfa sulks sulky sully sumac sumps sunny sunup super supra surer surfs surge surly
sushi swabs swags swain swami swamp swank swans swaps sward swarm swash swath swats sways swear
sweat swede sweep sweet swell swept swift swigs swill swims swine swing swipe swirl swish swizz
swoon swoop sword swore sworn swots swung sylph syncs synod synth syrup sysop tabby tabla table
taboo tabor tacit tacks tacky tacos taffy taiga tails taint taken taker takes tales talks talky
tally talon talus tamed tamer tames tamps tango tangs tangy tanks tansy tapas taped taper tapes
tapir tardy tared tares tarns taros tarot tarps tarry tarsi tarts tarty taser tasks taste tasty
tater tatty taunt taupe tawny taxed taxer taxes taxis teach teaks teals teams tears teary tease
teats techs teddy teems teens teeny teeth telex tells telly tempo temps tempt tench tends tenet
tenon tenor tense tenth tents tepee tepid terms terns terry terse tests testy tetra texts thane
thank thaws thees theft their theme there therm these theta thews thick thief thigh thine thing
think thins third thole thong thorn those thous three threw throb throe throw thrum thuds thugs
thumb thump thunk thyme tiara tibia ticks tidal tided tides tiers tiffs tiger tight tilde tiled
tiler tiles tills tilts timed timer times timid tines tinge tings tinny tints tipsy tired tires
titan titch tithe title tizzy toads toady toast today toddy toffs togas toils toked token tokes
tolls tombs tomes tonal toned toner tones tongs tonic tonne tools tooth toots topaz topee topic
toque torch torso torte torts torus total toted totem totes touch tough tours touts towed towel
tower towns toxic toxin toyed trace track tract trade trail train trait tramp trams trans traps
trash trawl trays tread treat treed trees treks trend tress trews treys triad trial tribe trice
trick tried trier tries trike trill trims trios tripe trips trite troll tromp troop trope troth
trots trout trove trows troys truce truck trued truer trues trugs truly trump trunk truss trust
truth tryst tubal tubas tubby tubed tuber tubes tucks tufts tulip tulle tumid tummy tumor tunas
tuned tuner tunes tunic tunny tuple tuque turbo turfs turfy turns turps tusks tutor tutti tutus
tuxes twain twang tweak tweed tween tweet twerk twerp twice twigs twill twine twins twirl twist
twits twixt tying tykes typed types typos tyros udder ukase ulcer ulnae ulnar ultra umbel umber
umbra umiak umped unbar unbid uncap uncle uncut under undid undue unfed unfit unfix unify union
unite units unity unlit unman unmet unpin unsay unset untie until unwed unzip upend upped upper
upset urban urged urges urine usage users usher using usual usurp usury uteri utter uvula vague
vales valet valid valor value valve vamps vanes vaped vapes vapid vapor vases vasts vault vaunt
veeps veers vegan veils veins velar velds velum venal vends venom vents venue verbs verge versa
verse verso verve vests vetch vexed vexes vials viand vibes vicar viced vices video views vigil
vigor viler villa villi vines vinyl viola viols viper viral vireo virus visas vised vises visit
visor vista vitae vital vivas vivid vixen vocab vocal vodka vogue voice voids voila voile voles
volts vomit voted voter votes vouch vowed vowel vulva vying wacko wacks wacky waded wader wades
wadge wadis wafer wafts waged wager wages wagon waifs wails wains waist waits waive waked waken
wakes waldo waled wales walks walls wally waltz wands waned wanes wanly wanna wants wards wares
warms warns warps warts warty washy wasps waste watch water watts waved waver waves waxed waxen
waxes wazoo weals weans wears weary weave wedge weeds weedy weeks weens weeny weeps weepy weest
wefts weigh weird weirs welds wells welly welsh welts wench wends wetly whack whale whams wharf
whats wheal wheat wheel whelk whelm whelp whens where whets which whiff while whims whine whiny
whips whirl whirs whisk whist white whits whole whoop whops whorl whose whoso whups wicks widen
wider widow width wield wight wikis wilds wiled wiles wills willy wilts wimps wimpy wince winch
winds windy wined wines wings winks winos wiped wiper wipes wired wires wised wiser wises wisps
wispy witch withe witty wived wives wodge woken wolds wolfs woman wombs women wonks wonky woods
woody wooed wooer woofs woozy words wordy works world worms wormy worry worse worst worth would
wound woven wowed wrack wraps wrath wreak wreck wrens wrest wring wrist write writs wrong wrote
wroth wrung wryer wryly wurst wussy xenon xylem yacht yahoo yanks yards yarns yawed yawls yawns
yeahs yearn years yeast yeggs yells yelps yeses yetis yield yikes yobbo yodel yogic yogis yoked
yokel yokes yolks yonks young yours youth yowls yucca yucky yukky yummy yurts zappy zebra zebus
zeros zests zesty zetas zilch zincs zines zings zingy zippy zloty zonal zoned zones zooms
