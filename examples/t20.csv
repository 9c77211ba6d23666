team,striker,non_striker,runs,extras,call,dismissed
Harbour Kings,Rao,Mitchell,0,0,,
Harbour Kings,Rao,Mitchell,1,0,,
Harbour Kings,Mitchell,Rao,1,0,,
Harbour Kings,Rao,Mitchell,4,0,,
Harbour Kings,Rao,Mitchell,1,1,no-ball,
Harbour Kings,Mitchell,Rao,1,0,,
Harbour Kings,Rao,Mitchell,1,0,,
Harbour Kings,Rao,Mitchell,1,0,,
Harbour Kings,Mitchell,Rao,6,0,,
Harbour Kings,Mitchell,Rao,0,0,,
Harbour Kings,Mitchell,Rao,4,0,,
Harbour Kings,Mitchell,Rao,0,0,,
Harbour Kings,Mitchell,Rao,0,0,,
Harbour Kings,Rao,Mitchell,0,0,,
Harbour Kings,Rao,Mitchell,0,0,,
Harbour Kings,Rao,Mitchell,0,0,,
Harbour Kings,Rao,Mitchell,4,0,,
Harbour Kings,Rao,Mitchell,0,0,,
Harbour Kings,Rao,Mitchell,1,0,,
Harbour Kings,Rao,Mitchell,6,0,,
Harbour Kings,Rao,Mitchell,1,0,,
Harbour Kings,Mitchell,Rao,0,0,,
Harbour Kings,Mitchell,Rao,1,0,,
Harbour Kings,Rao,Mitchell,0,0,,
Harbour Kings,Rao,Mitchell,0,1,wide,
Harbour Kings,Rao,Mitchell,1,0,,
Harbour Kings,Rao,Mitchell,1,0,,
Harbour Kings,Mitchell,Rao,1,0,,
Harbour Kings,Rao,Mitchell,0,0,,
Harbour Kings,Rao,Mitchell,0,0,,Rao
Harbour Kings,Okafor,Mitchell,1,0,,
Harbour Kings,Mitchell,Okafor,1,0,,
Harbour Kings,Mitchell,Okafor,4,0,,
Harbour Kings,Mitchell,Okafor,0,0,,
Harbour Kings,Mitchell,Okafor,0,1,bye,
Harbour Kings,Okafor,Mitchell,1,0,,
Harbour Kings,Mitchell,Okafor,1,0,,
Harbour Kings,Okafor,Mitchell,0,0,,
Harbour Kings,Mitchell,Okafor,1,0,,
Harbour Kings,Okafor,Mitchell,0,0,,
Harbour Kings,Okafor,Mitchell,1,0,,
Harbour Kings,Mitchell,Okafor,0,0,,Mitchell
Harbour Kings,Fernando,Okafor,1,1,no-ball,
Harbour Kings,Okafor,Fernando,4,0,,
Harbour Kings,Okafor,Fernando,6,0,,
Harbour Kings,Fernando,Okafor,0,0,,
Harbour Kings,Fernando,Okafor,3,0,,
Harbour Kings,Okafor,Fernando,0,0,,Okafor
Harbour Kings,Hussain,Fernando,0,0,,
Harbour Kings,Hussain,Fernando,1,0,,
Harbour Kings,Fernando,Hussain,0,0,,
Harbour Kings,Hussain,Fernando,2,0,,
Harbour Kings,Hussain,Fernando,1,0,,
Harbour Kings,Fernando,Hussain,1,0,,
Harbour Kings,Hussain,Fernando,0,0,,
Harbour Kings,Hussain,Fernando,0,0,,
Harbour Kings,Hussain,Fernando,0,1,wide,
Harbour Kings,Hussain,Fernando,1,0,,
Harbour Kings,Hussain,Fernando,1,0,,
Harbour Kings,Fernando,Hussain,4,0,,
Harbour Kings,Fernando,Hussain,4,0,,
Harbour Kings,Fernando,Hussain,1,0,,
Harbour Kings,Hussain,Fernando,0,0,,
Harbour Kings,Hussain,Fernando,1,0,,
Harbour Kings,Hussain,Fernando,4,0,,
Harbour Kings,Hussain,Fernando,0,0,,
Harbour Kings,Hussain,Fernando,2,0,,
Harbour Kings,Hussain,Fernando,1,0,,
Harbour Kings,Fernando,Hussain,1,0,,
Harbour Kings,Hussain,Fernando,0,0,,
Harbour Kings,Fernando,Hussain,1,0,,
Harbour Kings,Hussain,Fernando,0,0,,
Harbour Kings,Hussain,Fernando,0,1,wide,
Harbour Kings,Hussain,Fernando,1,0,,
Harbour Kings,Fernando,Hussain,2,0,,
Harbour Kings,Fernando,Hussain,4,0,,
Harbour Kings,Fernando,Hussain,1,0,,
Harbour Kings,Fernando,Hussain,0,1,wide,
Harbour Kings,Fernando,Hussain,2,0,,
Harbour Kings,Fernando,Hussain,4,0,,
Harbour Kings,Fernando,Hussain,1,0,,
Harbour Kings,Hussain,Fernando,1,0,,
Harbour Kings,Fernando,Hussain,1,0,,
Harbour Kings,Hussain,Fernando,2,0,,
Harbour Kings,Fernando,Hussain,1,0,,
Harbour Kings,Hussain,Fernando,0,0,,
Harbour Kings,Hussain,Fernando,1,0,,
Harbour Kings,Fernando,Hussain,6,0,,
Harbour Kings,Fernando,Hussain,1,0,,
Harbour Kings,Hussain,Fernando,0,0,,
Harbour Kings,Fernando,Hussain,1,0,,
Harbour Kings,Hussain,Fernando,4,0,,
Harbour Kings,Hussain,Fernando,1,0,,
Harbour Kings,Fernando,Hussain,1,0,,
Harbour Kings,Hussain,Fernando,0,0,,Hussain
Harbour Kings,Clarke,Fernando,6,0,,
Harbour Kings,Fernando,Clarke,0,0,,
Harbour Kings,Fernando,Clarke,1,0,,
Harbour Kings,Clarke,Fernando,2,0,,
Harbour Kings,Clarke,Fernando,4,0,,
Harbour Kings,Clarke,Fernando,0,0,,
Harbour Kings,Clarke,Fernando,6,0,,
Harbour Kings,Fernando,Clarke,3,0,,
Harbour Kings,Clarke,Fernando,1,0,,
Harbour Kings,Fernando,Clarke,6,0,,
Harbour Kings,Fernando,Clarke,1,0,,
Harbour Kings,Clarke,Fernando,2,0,,
Harbour Kings,Clarke,Fernando,0,0,,
Harbour Kings,Fernando,Clarke,0,0,,
Harbour Kings,Fernando,Clarke,0,0,,Fernando
Harbour Kings,Naidoo,Clarke,0,1,leg-bye,
Harbour Kings,Clarke,Naidoo,2,0,,
Harbour Kings,Clarke,Naidoo,4,0,,
Harbour Kings,Clarke,Naidoo,1,0,,
Harbour Kings,Clarke,Naidoo,0,0,,
Harbour Kings,Clarke,Naidoo,0,0,,Clarke
Harbour Kings,Baptiste,Naidoo,2,0,,
Harbour Kings,Baptiste,Naidoo,1,0,,
Harbour Kings,Naidoo,Baptiste,4,0,,
Harbour Kings,Naidoo,Baptiste,1,0,,
Harbour Kings,Naidoo,Baptiste,1,0,,
Harbour Kings,Baptiste,Naidoo,1,0,,
Harbour Kings,Naidoo,Baptiste,1,0,,
Harbour Kings,Baptiste,Naidoo,1,0,,
Harbour Kings,Naidoo,Baptiste,0,0,,
Harbour Kings,Naidoo,Baptiste,1,0,,
Valley Strikers,Sharma,Whitfield,1,0,,
Valley Strikers,Whitfield,Sharma,1,0,,
Valley Strikers,Sharma,Whitfield,1,0,,
Valley Strikers,Whitfield,Sharma,2,0,,
Valley Strikers,Whitfield,Sharma,1,0,,
Valley Strikers,Sharma,Whitfield,4,0,,
Valley Strikers,Whitfield,Sharma,0,0,,
Valley Strikers,Whitfield,Sharma,0,0,,
Valley Strikers,Whitfield,Sharma,1,0,,
Valley Strikers,Sharma,Whitfield,1,0,,
Valley Strikers,Whitfield,Sharma,1,0,,
Valley Strikers,Sharma,Whitfield,4,0,,
Valley Strikers,Whitfield,Sharma,0,0,,
Valley Strikers,Whitfield,Sharma,0,0,,
Valley Strikers,Whitfield,Sharma,0,1,no-ball,
Valley Strikers,Whitfield,Sharma,2,0,,
Valley Strikers,Whitfield,Sharma,1,0,,
Valley Strikers,Sharma,Whitfield,6,0,,
Valley Strikers,Sharma,Whitfield,1,0,,
Valley Strikers,Sharma,Whitfield,6,0,,
Valley Strikers,Sharma,Whitfield,1,0,,
Valley Strikers,Whitfield,Sharma,1,0,,
Valley Strikers,Sharma,Whitfield,1,0,,
Valley Strikers,Whitfield,Sharma,1,0,,
Valley Strikers,Sharma,Whitfield,0,1,wide,
Valley Strikers,Sharma,Whitfield,0,0,,
Valley Strikers,Whitfield,Sharma,1,0,,
Valley Strikers,Sharma,Whitfield,2,0,,
Valley Strikers,Sharma,Whitfield,1,0,,
Valley Strikers,Whitfield,Sharma,0,0,,
Valley Strikers,Whitfield,Sharma,1,0,,
Valley Strikers,Sharma,Whitfield,0,0,,Sharma
Valley Strikers,Whitfield,Dlamini,1,0,,
Valley Strikers,Dlamini,Whitfield,4,0,,
Valley Strikers,Dlamini,Whitfield,2,0,,
Valley Strikers,Dlamini,Whitfield,1,0,,
Valley Strikers,Whitfield,Dlamini,6,0,,
Valley Strikers,Whitfield,Dlamini,0,0,,
Valley Strikers,Dlamini,Whitfield,0,0,,
Valley Strikers,Dlamini,Whitfield,0,0,,
Valley Strikers,Dlamini,Whitfield,0,0,,Dlamini
Valley Strikers,Rahman,Whitfield,4,0,,
Valley Strikers,Rahman,Whitfield,1,0,,
Valley Strikers,Whitfield,Rahman,1,0,,
Valley Strikers,Whitfield,Rahman,1,0,,
Valley Strikers,Rahman,Whitfield,0,1,wide,
Valley Strikers,Rahman,Whitfield,0,1,wide,
Valley Strikers,Rahman,Whitfield,0,0,,
Valley Strikers,Rahman,Whitfield,1,0,,
Valley Strikers,Whitfield,Rahman,1,0,,
Valley Strikers,Rahman,Whitfield,1,0,,
Valley Strikers,Whitfield,Rahman,6,0,,
Valley Strikers,Rahman,Whitfield,0,0,,
Valley Strikers,Rahman,Whitfield,0,0,,
Valley Strikers,Rahman,Whitfield,0,0,,
Valley Strikers,Rahman,Whitfield,1,0,,
Valley Strikers,Whitfield,Rahman,0,0,,
Valley Strikers,Whitfield,Rahman,0,0,,
Valley Strikers,Rahman,Whitfield,4,0,,
Valley Strikers,Rahman,Whitfield,0,0,,
Valley Strikers,Rahman,Whitfield,1,0,,
Valley Strikers,Whitfield,Rahman,0,0,,
Valley Strikers,Whitfield,Rahman,0,0,,
Valley Strikers,Whitfield,Rahman,0,0,,Whitfield
Valley Strikers,Rahman,Joseph,0,0,,
Valley Strikers,Rahman,Joseph,0,0,,
Valley Strikers,Rahman,Joseph,0,0,,
Valley Strikers,Rahman,Joseph,0,0,,
Valley Strikers,Rahman,Joseph,1,0,,
Valley Strikers,Joseph,Rahman,0,0,,Joseph
Valley Strikers,Rahman,O'Brien,1,0,,
Valley Strikers,O'Brien,Rahman,0,0,,
Valley Strikers,O'Brien,Rahman,0,0,,
Valley Strikers,O'Brien,Rahman,1,0,,
Valley Strikers,Rahman,O'Brien,0,0,,Rahman
Valley Strikers,Silva,O'Brien,0,0,,Silva
Valley Strikers,O'Brien,Marsh,1,0,,
Valley Strikers,Marsh,O'Brien,0,0,,
Valley Strikers,Marsh,O'Brien,0,0,,
Valley Strikers,Marsh,O'Brien,2,0,,
Valley Strikers,Marsh,O'Brien,4,0,,
Valley Strikers,Marsh,O'Brien,1,0,,
Valley Strikers,Marsh,O'Brien,0,0,,
Valley Strikers,Marsh,O'Brien,1,0,,
Valley Strikers,O'Brien,Marsh,1,0,,
Valley Strikers,Marsh,O'Brien,6,0,,
Valley Strikers,Marsh,O'Brien,1,0,,
Valley Strikers,O'Brien,Marsh,1,0,,
Valley Strikers,O'Brien,Marsh,0,0,,
Valley Strikers,O'Brien,Marsh,4,0,,
Valley Strikers,O'Brien,Marsh,4,0,,
Valley Strikers,O'Brien,Marsh,0,1,bye,
Valley Strikers,Marsh,O'Brien,1,0,,
Valley Strikers,O'Brien,Marsh,0,0,,
Valley Strikers,Marsh,O'Brien,1,0,,
Valley Strikers,O'Brien,Marsh,6,0,,
Valley Strikers,O'Brien,Marsh,6,0,,
Valley Strikers,O'Brien,Marsh,2,0,,
Valley Strikers,O'Brien,Marsh,4,0,,
Valley Strikers,O'Brien,Marsh,1,0,,
Valley Strikers,O'Brien,Marsh,0,0,,O'Brien
Valley Strikers,Iqbal,Marsh,1,0,,
Valley Strikers,Marsh,Iqbal,1,0,,
Valley Strikers,Iqbal,Marsh,1,0,,
Valley Strikers,Marsh,Iqbal,0,1,wide,
Valley Strikers,Marsh,Iqbal,2,0,,
Valley Strikers,Marsh,Iqbal,0,1,leg-bye,
Valley Strikers,Marsh,Iqbal,0,5,wide,
Valley Strikers,Marsh,Iqbal,1,0,,
Valley Strikers,Iqbal,Marsh,4,0,,
Valley Strikers,Iqbal,Marsh,6,0,,
Valley Strikers,Iqbal,Marsh,0,0,,
Valley Strikers,Iqbal,Marsh,4,0,,
Valley Strikers,Iqbal,Marsh,0,0,,
Valley Strikers,Marsh,Iqbal,1,0,,
Valley Strikers,Iqbal,Marsh,1,0,,
Valley Strikers,Marsh,Iqbal,4,0,,
Valley Strikers,Marsh,Iqbal,1,0,,
Valley Strikers,Iqbal,Marsh,1,0,,
Valley Strikers,Marsh,Iqbal,0,0,,
Valley Strikers,Iqbal,Marsh,1,0,,
Valley Strikers,Marsh,Iqbal,0,1,wide,
Valley Strikers,Marsh,Iqbal,6,0,,
Valley Strikers,Marsh,Iqbal,4,0,,
Valley Strikers,Marsh,Iqbal,1,0,,
Valley Strikers,Iqbal,Marsh,6,0,,
