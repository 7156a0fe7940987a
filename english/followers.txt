good: morning evening afternoon night news thing idea job enough chance day point question

last: night week year month weekend season few minute two three summer winter

next: week year month weekend season few day hour step two door round morning

this: morning evening afternoon week weekend year month season point case moment story country area

prime foreign: minister policy

united: states

new: York year law rules report plan home government information study jobs details

white: house

high low: school pressure level levels temperatures risk court prices

health: care officials insurance service system problems

breaking latest: news story details information report update

police officials authorities experts investigators government president minister mayor he she who
which: said says say also told did made took came went wants knows thinks called found believe
announced confirmed warned asked started used needs does didn't doesn't can't won't could should
might may never still gets goes makes takes comes looks

police: officer officers chief department station arrested investigation

I you we they people: want need said say did didn't can't won't could should might may must never
still also thought feel felt believe hope love mean look take make come find found saw heard went
came made took knew wanted expect understand remember talk keep always actually guess tell ask use
live started wouldn't couldn't haven't

I: am wish agree wonder

it that what there: means looks seems does doesn't didn't could should might may must makes takes
comes goes happened happens says said isn't wasn't won't feels sounds way kind also still actually

to will would can could should might may must can't won't don't didn't doesn't couldn't wouldn't
let's we'll I'll you'll they'll please and not just: make take come say look help keep find give
tell want need work talk try bring put start stay move continue play win happen use pay leave stop
ask hear believe feel change become show call speak hold meet run turn watch wait remain understand
remember join let return build protect provide expect open close reach

is are was were be been being am it's that's he's she's I'm we're you're they're there's what's
isn't aren't wasn't weren't not now still also: still also being able coming looking getting doing
trying working talking taking making moving playing expected actually already too only always never
sure ready likely important great better something nothing done made said told used called found
taken given held closed killed injured arrested happening seeing saying asking running waiting
heading hoping expecting joined pretty quite absolutely probably

have has had I've we've you've they've haven't hasn't hadn't having never already ever: said made
done seen come gone taken given told found heard never already always also ever any become lost won
left put started changed happened called asked moved worked played brought decided reached confirmed
announced received reported shown tried kept closed nothing something two three

the a an this that another every each any no one its his her their our my your some: first last next
new other same way most world country government president police city state day year week morning
night end number lot little few great big best game team family home house area case point place
thing fact problem question story moment second public top whole rest future past north south east
west weekend weather ball road

a: couple bit long chance huge small major man woman look week

an: hour important area investigation interview opportunity issue example update emergency attack
idea incredible amazing early extra old average official

his her their our my your its: own life family home way work friends children mother father wife
husband son daughter name team job head hands face mind lives homes house car community
correspondent reporter

these those some many few several other more two three four five six seven eight nine ten hundred
thousand million of: days years weeks months hours minutes things times other areas places children
families homes countries men women points games goals questions problems students members miles feet
inches degrees percent million hundred thousand dollars reasons ways parts

of: course us these those its life water money work today

more less better rather higher lower worse bigger longer: than likely important money information

very so too really pretty quite how as extremely most: much many long far little important difficult
hard close strong high low big happy nice great bad different clear soon early late quickly often
old cold warm busy serious interesting likely

in on at for from with by about into over through across after before during until since around
under between against: those these which its any both each every other last next two three four five
today tonight tomorrow him us fact place front order least home work school years night top Monday
Tuesday Wednesday Thursday Friday Saturday Sunday 10 20 30

go going goes went come comes coming came get gets getting got move moving moved take took put bring
back: into down through off away home around ahead forward along across together us him any better
ready started place again inside outside

tell told give gave let help show ask asked join joins joining thank: us him her

thank thanks: everyone

years days weeks months hours minutes year week: ago later old after before since earlier away left

heavy light strong severe scattered: rain snow showers winds wind storms thunderstorms weather
traffic flooding

and but so or because if when then well now yes: I've I'll we've we'll you're they're there's he's
she's let's those these today also even while after other two three why where
