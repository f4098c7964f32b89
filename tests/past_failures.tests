// Drawn inputs that once failed. They're written out to the last digit, so that they outlive any
// change to the code that drew them. Each is a route's vertices, and a series along it.
import linref { Point }

fn as_points(pairs: [(F64, F64)]) -> List<Point> { pairs.map(((x, y)) => Point(x, y)) }

// A trip and a series choose places that are 0.08 mm apart, with gaps that differ by 2e-12.
pub fn edge_of_a_tie() -> (List<Point>, List<Point>) {
  (
    as_points([
      (0.5373950134693838, -0.021390535281522762),
      (1.6078710512439494, 0.025345202670410714),
      (0.5373950134693838, -0.021390535281522762),
      (1.6078710512439494, 0.025345202670410714),
      (1.6078710512439494, 0.025345202670410714),
      (0.5373950134693838, -0.021390535281522762),
    ]),
    as_points([
      (0.5931093325729245, -0.01893405349771015),
      (0.6486626517209777, -0.016511837964602274),
      (0.7041600238828566, -0.014098269780432654),
      (0.7600051675019657, -0.011734307261451386),
      (0.8155161869617891, -0.009246102718035821),
      (0.8711022625297403, -0.006766570880689392),
      (0.9266153595129124, -0.004488948123271724),
      (0.98225352992433, -0.0019200138690043335),
      (1.0378680746590438, 0.00045379458312675466),
      (1.0934644334920376, 0.002830707317672712),
      (1.1490576791558413, 0.0052746609651766405),
      (1.2046107177478333, 0.007781060640294449),
      (0.9115180412499241, -0.005150473444453364),
      (0.8559894242754458, -0.00749963345963181),
      (0.8003564727422456, -0.00985005209421304),
      (0.7447735696270446, -0.012360172663526126),
      (0.6891787481972045, -0.014772423189610338),
      (0.6335977423675645, -0.017092797755008247),
      (0.5779948734673619, -0.019579763261805005),
      (0.5524324957080604, -0.020798236508423246),
      (0.6080151544034025, -0.018321672169350618),
      (0.7748021338128301, -0.011001960020149897),
      (0.9416751018419477, -0.0037688668148660176),
      (1.108506048860583, 0.003539005659170567),
      (1.2753720487777822, 0.010930413002155082),
      (1.442194127729412, 0.01810366089596751),
      (1.6067463941692548, 0.02523060223183517),
      (1.5534715892570197, 0.023066187493844807),
      (1.4978293555750093, 0.020476876352106568),
      (1.4421194930516297, 0.018228660792909083),
      (1.3866815163297423, 0.015821367717783925),
      (1.3309734286872485, 0.013361509716989827),
      (19.556342091107354, 39.19872121563247),
      (1.2196981519849104, 0.00842801808121123),
      (1.1641431904957782, 0.005995897253594775),
      (1.1085494409376788, 0.003538330838040436),
      (1.052898316722823, 0.0011020483645918326),
      (0.9973646834106825, -0.0012192166862876844),
      (0.9417660484563617, -0.0038249930203273),
      (0.8859941707236462, -0.006186054843897132),
      (0.5735337382280229, -0.019796682708919554),
      (0.5374318236490552, -0.02128764259350193),
      (0.5374424130320431, -0.021529371109218775),
      (0.7041366551623742, -0.014211123206811383),
      (14.950362140984785, 32.88817430983747),
      (1.0379472570276564, 0.0004305131537852036),
      (1.2047889467856487, 0.00785043116678198),
      (1.3716289918577298, 0.014957487623565061),
      (1.5383021462420718, 0.022295440860969882),
      (1.5106510377982851, 0.02102828000814325),
      (1.3436474978317063, 0.013800639468363372),
      (1.1768582060375161, 0.006638806882811815),
      (1.010078159791992, -0.0006944041018601232),
      (0.8432894969328689, -0.007946004311207655),
      (0.676422267806273, -0.015368886351477542),
      (0.5651740716145308, -0.020137335114778405),
      (0.6208809671055844, -0.017816382014078747),
      (0.6764832923762157, -0.015315886365845993),
      (0.7319986535605154, -0.012848900855431118),
      (0.7874819716181282, -0.010438263528586138),
      (0.8432503305055539, -0.008074844110757519),
      (0.8988522206891381, -0.005605312769744381),
      (0.9543657230669189, -0.00321080704301467),
      (1.0101318683278098, -0.0006966075205300814),
      (1.065780304643161, 0.0017082758010431933),
      (1.1212423738650514, 0.004073109503752548),
      (1.1768898596801276, 0.006601388208029454),
      (1.2325868435142284, 0.0090393875319649),
      (1.2880893711715218, 0.011328171371036611),
      (1.343709777552415, 0.013740046436971309),
      (1.3994084770154143, 0.016167268419834603),
      (1.4270419238088718, 0.017534544945848357),
      (1.4547820201390682, 0.018561292219552578),
      (1.4827726851449876, 0.019803388435165974),
      (1.5105938053078571, 0.021136120889461027),
      (1.5384271229936868, 0.02229607640007013),
      (1.5661212940303224, 0.023502082046783754),
    ]),
  )
}

// In these two, the far points at the start once widened what a trip took as a tie for the rest.
pub fn far_start_and_many_more() -> (List<Point>, List<Point>) {
  (
    as_points([
      (-300.0, 0.0),
      (0.017744472572899905, 0.04358684324997074),
      (0.2077997767030816, 0.0792112817935691),
      (0.47445004304622895, 0.31724154489135203),
      (0.5155544511444605, 0.6303635794470572),
      (0.5208764073323806, 0.6503618234823164),
      (1.8422439383210594, 1.6957369614106783),
      (1.8405262031983267, 1.7056417398029178),
      (1.8483301203200155, 1.7119039738529918),
      (1.8777561480875233, 1.7084266008924307),
      (1.9604208510837782, 1.6401503569150737),
      (1.9778954679874998, 1.641486740644063),
      (2.0441738252878197, 1.529529904125122),
      (2.108737346235625, 0.5386213779733985),
      (1.1738612488914368, 0.8602122836519919),
      (0.4019981759265209, 1.1313043583960254),
      (-0.5173266396406213, 0.36908364045161335),
      (-1.1073831919668518, 0.5964783478711335),
      (-1.2248552441903993, 0.6819178156404264),
      (-3.1316090191265626, -1.4097376421325654),
      (-3.23536193446009, -1.3861640881619202),
      (-5.003263740903913, -0.8325306064862111),
      (-5.003263740903913, -0.8325306064862111),
      (-3.23536193446009, -1.3861640881619202),
      (-3.1316090191265626, -1.4097376421325654),
      (-1.2248552441903993, 0.6819178156404264),
      (-1.1073831919668518, 0.5964783478711335),
      (-0.5173266396406213, 0.36908364045161335),
      (0.4019981759265209, 1.1313043583960254),
      (1.1738612488914368, 0.8602122836519919),
      (2.108737346235625, 0.5386213779733985),
      (2.0441738252878197, 1.529529904125122),
      (1.9778954679874998, 1.641486740644063),
      (1.9604208510837782, 1.6401503569150737),
      (1.8777561480875233, 1.7084266008924307),
      (1.8483301203200155, 1.7119039738529918),
      (1.8405262031983267, 1.7056417398029178),
      (1.8422439383210594, 1.6957369614106783),
      (0.5208764073323806, 0.6503618234823164),
      (0.5155544511444605, 0.6303635794470572),
      (0.47445004304622895, 0.31724154489135203),
      (0.2077997767030816, 0.0792112817935691),
      (0.017744472572899905, 0.04358684324997074),
    ]),
    as_points([
      (-1000000.0, 75623.9544500109),
      (-1000000.0, -65594.27114874782),
      (-1000000.0, 27051.463390863388),
      (-1000000.0, 103071.79998342048),
      (-1000000.0, -89885.55921874897),
      (-1000000.0, 16194.85799013519),
      (-1000000.0, -28550.370766921285),
      (-1000000.0, -68439.3851367545),
      (-1000000.0, -100496.01539637185),
      (-1000000.0, 152417.55476476272),
      (-1000000.0, 86100.00997839129),
      (0.5106813578067677, 0.5932431667473341),
      (0.8004240639377234, 0.8715207299580268),
      (1.125562706923548, 1.1287480404733745),
      (1.4507012433504454, 1.3859753151273808),
      (1.7758398806412476, 1.6432030243268754),
      (2.045823869631366, 1.5042044355901856),
      (2.0727795115997285, 1.0904963149658893),
      (2.0997348736340844, 0.6767879158570655),
      (1.8476282804931918, 0.6284412425885871),
      (1.455589513802195, 0.7632996523208148),
      (1.063797803553829, 0.8988683060359901),
      (0.6726367240639787, 1.0362512300901885),
      (0.3036616787725123, 1.0497727015358511),
      (-0.01549386760812514, 0.7851579475310477),
      (-0.33464895497966646, 0.5205431631125719),
      (-0.6827532584160536, 0.43283542115576434),
      (-1.0696059440306898, 0.5819198292309715),
      (-1.3790237187825087, 0.5127988601642),
      (-1.6583251073776824, 0.20641342634397705),
      (-1.9376259473794784, -0.09997205467809381),
      (-2.496228148550518, -0.7127426553889813),
      (-3.0548302731493906, -1.3255133009535243),
      (-3.8163460624735093, -1.204224089667545),
      (-4.607624466000946, -0.9564284886390949),
      (-4.607624355639518, -0.9564284639945029),
      (-3.8163459638718793, -1.2042240628724168),
      (-3.054830421059832, -1.3255138307275112),
      (-2.496228472489884, -0.7127428829460317),
      (-3.0548303880220447, -1.3255136288176381),
      (-1.3790240956583744, 0.5127990031900865),
    ]),
  )
}

pub fn far_start_and_two_more() -> (List<Point>, List<Point>) {
  (
    as_points([
      (-300.0, 0.0),
      (0.22937413989244446, 0.4535618155869851),
      (0.2026125362737762, 0.7540319545205575),
      (0.19552612823148063, 0.7614431870619108),
      (-0.05424905031660729, 1.4584220851401146),
      (-0.0703918546791097, 1.471517964041968),
      (-0.6182620631609544, 1.7328987416151542),
      (-0.9367588115994329, 1.9930150502238497),
      (-0.9900569431937815, 2.0331390616928267),
      (-0.593239173098489, 2.2163129534829977),
      (-0.5561419307530121, 2.320091035933985),
      (-0.08602933294139115, 2.7288005537462756),
      (1.2417849892109967, 3.931726787241342),
      (1.8540127201701866, 3.9275877814617304),
      (2.5657412987285495, 3.7868504566248515),
      (2.8169132161362676, 3.9859574762614436),
      (2.820084546482499, 4.25661428942687),
      (2.7073776042513886, 4.46899642924907),
      (1.7274842602937377, 4.930372465953526),
      (0.617162552126387, 4.324432822839042),
      (1.4488618188118918, 6.870383369240814),
      (1.86364072162476, 7.760138224361672),
      (0.22937413989244446, 0.4535618155869851),
      (0.2026125362737762, 0.7540319545205575),
      (0.19552612823148063, 0.7614431870619108),
      (-0.05424905031660729, 1.4584220851401146),
      (-0.0703918546791097, 1.471517964041968),
      (-0.6182620631609544, 1.7328987416151542),
      (-0.9367588115994329, 1.9930150502238497),
      (-0.9900569431937815, 2.0331390616928267),
      (-0.593239173098489, 2.2163129534829977),
      (-0.5561419307530121, 2.320091035933985),
      (-0.08602933294139115, 2.7288005537462756),
      (1.2417849892109967, 3.931726787241342),
      (1.8540127201701866, 3.9275877814617304),
      (2.5657412987285495, 3.7868504566248515),
      (2.8169132161362676, 3.9859574762614436),
      (2.820084546482499, 4.25661428942687),
      (2.7073776042513886, 4.46899642924907),
      (1.7274842602937377, 4.930372465953526),
      (0.617162552126387, 4.324432822839042),
      (1.4488618188118918, 6.870383369240814),
      (1.86364072162476, 7.760138224361672),
      (0.22937413989244446, 0.4535618155869851),
      (0.2026125362737762, 0.7540319545205575),
      (0.19552612823148063, 0.7614431870619108),
      (-0.05424905031660729, 1.4584220851401146),
      (-0.0703918546791097, 1.471517964041968),
      (-0.6182620631609544, 1.7328987416151542),
      (-0.9367588115994329, 1.9930150502238497),
      (-0.9900569431937815, 2.0331390616928267),
      (-0.593239173098489, 2.2163129534829977),
      (-0.5561419307530121, 2.320091035933985),
      (-0.08602933294139115, 2.7288005537462756),
      (1.2417849892109967, 3.931726787241342),
      (1.8540127201701866, 3.9275877814617304),
      (2.5657412987285495, 3.7868504566248515),
      (2.8169132161362676, 3.9859574762614436),
      (2.820084546482499, 4.25661428942687),
      (2.7073776042513886, 4.46899642924907),
      (1.7274842602937377, 4.930372465953526),
      (0.617162552126387, 4.324432822839042),
      (1.4488618188118918, 6.870383369240814),
      (1.86364072162476, 7.760138224361672),
    ]),
    as_points([
      (-1000000.0, -73209.90571456838),
      (-1000000.0, 52677.57350069029),
      (-1000000.0, 114036.1100997089),
      (-1000000.0, -38833.56073231574),
      (-1000000.0, -46669.949925352346),
      (-1000000.0, -12695.52469624142),
      (-1000000.0, -59531.876831432564),
      (-1000000.0, -14052.355954619135),
      (-1000000.0, -47752.37139571227),
      (-1000000.0, -93784.15844048806),
      (-1000000.0, -68529.82956525679),
      (-1000000.0, 99812.98864857735),
      (-1000000.0, -37045.765560098334),
      (-1000000.0, 47403.492320926285),
      (-1000000.0, -33113.60339253413),
      (11.659155330720367, 39.571334698833645),
      (1.8636406077217378, 7.760138101823719),
    ]),
  )
}
