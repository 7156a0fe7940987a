the and to of a I in that you it is we for on this was with have but they be he are so at it's not
as what there from do know just all about can or if now will out up like going my one well has get
people think been she his their an our by that's very more had when here go some really don't me
your were who no would see them how right time back I'm because then got good we're over

into her yes said us say want which today those these him way where did make down new come look
could than first much other year years also thank there's why you're they're let's take little two
any lot still last through off need he's day around even only something things thing next week being
many after again we've great most should before can't didn't I've its work coming let mean says tell
doing same big three long kind too never actually night morning tonight number part made may every
home world state against another while put point does give both across getting able country place
life end sure few better since between looking talk find keep course days trying done came went help
each old high might whether bit ever always away far under until during once own maybe yeah okay oh
please hello welcome thanks sorry

I'll I'd you've you'll you'd she's she'll he'll he'd we'll we'd they've they'll they'd it'll what's
who's here's where's isn't aren't wasn't weren't doesn't won't wouldn't couldn't shouldn't haven't
hasn't hadn't am having goes gone gets gave given gives giving makes making takes taking took taken
comes looks looked saw seen seeing sees knew known knows thinks thought thinking wants wanted needs
needed saying told tells telling talked talking found finding finds kept keeps keeping puts putting
means meant

four five six seven eight nine ten eleven twelve fifteen twenty thirty forty fifty sixty seventy
eighty ninety hundred hundreds thousand thousands million millions billion dozen dozens half quarter
second third fourth fifth percent zero single double twice

0 1 2 3 4 5 6 7 8 9 10 11 12 13 14 15 16 17 18 19 20 21 22 23 24 25 26 27 28 29 30 31 35 40 45 50 60
70 75 80 90 100 200 300 500 1,000 >> >>> - -- ... [applause] [laughter] [music] [cheering]
[inaudible]

Monday Tuesday Wednesday Thursday Friday Saturday Sunday January February march April June July
August September October November December Mr. Mrs. Ms. Dr. a.m. p.m. TV U.S. UK America American
Americans Britain British Europe European China Russia England English London Washington York
Christmas

yesterday tomorrow evening afternoon overnight weekend weeks month months hour hours minute minutes
seconds moment moments times season summer winter spring autumn midnight noon decade decades century
future past present early earlier late later latest soon already yet ago recently recent currently
current finally eventually immediately suddenly often sometimes usually daily

above along among behind below beside beyond despite except inside outside near nearly onto per
throughout toward towards upon within without although though unless however instead either neither
nor whatever whenever whoever whose whom such else anyone anybody anything anyway anywhere everyone
everybody everything everywhere someone somebody somewhere somehow nobody nothing none myself
yourself himself herself itself ourselves themselves others several enough less least quite rather
almost perhaps probably possibly certainly definitely absolutely exactly especially particularly
simply clearly obviously basically completely totally extremely incredibly largely mostly mainly
generally likely unlikely directly quickly slowly easily seriously hopefully unfortunately
apparently indeed together alone ahead forward further meanwhile therefore must shall cannot pretty
slightly highly fully widely

man men woman women child children kids boy boys girl girls baby family families friend friends
mother father mom dad parents son daughter brother sister wife husband person guy guys folks ladies
gentlemen sir neighbors neighborhood community communities residents public crowd group groups
member members leader leaders staff workers worker students student teacher teachers doctor doctors
nurses patients patient driver drivers owner customers victims victim witness witnesses guest
viewers reporter correspondent expert experts scientists researchers volunteers crews crew
firefighters soldiers troops forces

government president prime minister secretary governor mayor senator senate congress parliament
council committee administration department office officer officers official officials authorities
agency police chief spokesman party parties democrats republicans election elections vote votes
voters voting campaign candidate poll polls policy policies politics political law laws bill legal
court judge jury trial case cases charge charges charged attorney lawyer justice crime criminal
prison arrest arrested suspect investigation investigators evidence guilty security safety defense
military army war peace attack attacks violence gun shooting shot weapons border nation national
international federal local foreign united states countries union rights freedom democracy power
control protest debate speech statement interview conference meeting talks agreement deal decision
plan plans program project report reports reported reporting according announced confirmed news
story stories breaking live update updates details information press media message video pictures
picture camera phone online website internet social

money dollars pounds cost costs price prices pay paid paying tax taxes budget economy economic
business businesses company companies market markets bank banks jobs job industry trade sales growth
rate rates inflation interest income debt funding financial stock shares value buy bought sell sold
spend spending spent store shop energy oil gas electricity fuel food supply supplies service
services system systems technology computer data research study science education school schools
college university class health care medical hospital disease cancer virus treatment drug drugs
insurance emergency crisis risk danger dangerous threat damage damaged destroyed injured injuries
injury killed kill dead death deaths died die lives missing rescue accident crash fire fires smoke
scene warning warnings

weather forecast rain rainfall showers snow ice wind winds windy storm storms thunderstorms cloud
clouds cloudy sun sunny sunshine skies sky fog frost flood flooding dry wet warm warmer hot heat
cold colder cool cooler mild temperature temperatures degrees highs lows pressure conditions climate
heavy light lighter strong stronger severe scattered chance north south east west northern southern
eastern western central coast region area areas city cities town towns county village downtown
street streets road roads highway bridge traffic river lake sea ocean water air land ground earth
island mountain mountains hill hills valley park farm trees tree space miles mile feet inches meters

game games match team teams player players coach manager captain fans play played playing plays win
wins winning won winner lose losing lost loss beat lead leading leads led score scored goal goals
points ball pass kick run runs running ran hit hits field line side sides race round final finals
championship league cup title record victory defeat sport sports football baseball basketball tennis
golf club stadium penalty corner referee yards touchdown performance competition challenge training
practice

house homes houses building buildings room door window floor wall table bed kitchen garden church
center station airport car cars vehicle vehicles truck bus train plane flight flights boat ship
travel trip book books film movie music song show shows showed shown showing art paper letter list
page word words name names question questions answer answers idea ideas problem problems issue
issues reason reasons fact facts truth matter example result results effect impact change changes
changed changing difference situation position process progress action effort efforts opportunity
experience history event events level levels amount numbers total size type sort form order rule
rules role step steps stage period term ways parts piece places top bottom front middle edge rest
beginning couple lots plenty series age head hand hands face eye eyes body heart mind voice blood
foot arm dog animals attention concern concerns response support success trouble sense view focus
approach choice options access quality sign signs source resources property environment nature
culture society human population majority relationship conversation development management operation
organization responsibility

ask asked asking call called calling calls try tried use used using uses feel feeling feels felt
seem seems seemed become became becoming leave leaves leaving left start started starting starts
begin began stop stopped turn turned turning move moved moving moves bring bringing brought happen
happened happening happens hear heard hearing listen speak speaking spoke watch watching watched
wait waiting stay staying stand standing sit sitting walk walking drive driving lived living believe
believed understand remember forget learn learned hope hoping expect expected expecting love loved
enjoy agree agreed decide decided continue continues continued continuing remain remains follow
followed following join joined joining joins meet met hold held holding open opened opening close
closed closer closing set send sent read write written wrote build built create created provide
provided offer offered allow allowed include includes included including involved receive received
release released return returned reach reached raise raised rise rising rose fall falling fell drop
dropped grow growing increase increased reduce cut cuts break broke broken carry carried catch
caught cause caused check choose clear cover covered explain fight fighting figure fill finish
finished fix fly forced guess helped helping helps imagine improve manage mention mentioned miss
missed pick picked prepare prepared protect prove pull pulled push pushed save saved search serve
share sleep sound sounds spread strike struck suggest test tested throw touch trust visit warned
wear wish wonder worked working works worry worried add added appear appears apply avoid based born
claim claims compared consider considered described develop discuss eat drink ended ensure facing
heading hurt launched passed planning prevent recover refused supposed affected accused denied
approved arrived arrive asks require required review respond shut signed stuck urged

bad best worse worst bigger biggest small smaller large larger largest huge massive major main low
lower higher highest longer short young younger older full whole entire real true wrong different
similar important significant serious special possible impossible available ready free easy easier
hard harder difficult tough simple safe happy glad proud excited exciting afraid concerned
interested interesting amazing incredible fantastic wonderful beautiful brilliant excellent perfect
nice lovely fine fun terrible certain common normal natural general personal private popular famous
former senior key critical necessary positive negative fair poor rich deep wide fast quick slow
quiet busy straight dark bright fresh clean extra average various particular specific previous
original due aware responsible successful powerful global modern black white red blue green
