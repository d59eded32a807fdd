a about after again ago all almost already also always am an and another any anybody anyone anything
are aren around as ask at away back bad be because been before being best better both bring but by
came can cannot come could couldn day days did didn do does doesn doing don done down each else
enough even ever every everyone everything few find fine first for from get gets getting give go goes
going gone good got great had haha has have haven having he hello help her here hey hi him his how i
if in into is isn it its just keep know last left let like little ll lol long look lot made make many
may maybe me might mine more most much must my need needs never new next no nobody not nothing now of
off oh ok okay old on once one only or other our out over own people please put re really right said
same say says see she should since so some somebody someone something soon still such sure take tell
than thank thanks that the their them then there these they thing things think this those though
three through time to today tomorrow tonight too tried try two under until up us use used ve very
want was wasn way we week well went were what when where which while who whole why will with without
won work worked works would yeah yes yesterday yet you your yours

ahí ahora al algo alguien algún alguna alguno allá antes aquí así asere ayer bien buena buenas bueno
buenos cada casi claro como con cosa cosas creo cual cuando cuanto dale de debe decir del desde
después día días dice dime donde dos el él ella ellos en entonces entre era eres es esa esas ese eso
esos esta está estaba están estas este esto estos estoy favor fue gente gracias ha hace hacer hasta
hay he hola hoy jaja jajaja la las le les lo los luego mañana más me mejor menos mi mira mis mismo
mucho muy nada nadie necesito ni no noches nos nunca o otra otro oye para pero poco por porque pues
puede puedes puedo que quien quiero sabe sabes se sea ser si siempre sin sirve sobre solo son soy su
sus también tan tardes te tener tengo tiene tienes toda todas todo todos tu tus un una uno unos usted
va vamos ver vez voy y ya yo
