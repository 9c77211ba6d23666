team,striker,non_striker,runs,extras,call,dismissed,bowler,how,fielder
Harbour Kings,Rao,Mitchell,0,0,,,Iqbal,,
Harbour Kings,Rao,Mitchell,1,0,,,Iqbal,,
Harbour Kings,Mitchell,Rao,1,0,,,Iqbal,,
Harbour Kings,Rao,Mitchell,4,0,,,Iqbal,,
Harbour Kings,Rao,Mitchell,1,1,no-ball,,Iqbal,,
Harbour Kings,Mitchell,Rao,1,0,,,Iqbal,,
Harbour Kings,Rao,Mitchell,1,0,,,Iqbal,,
Harbour Kings,Rao,Mitchell,1,0,,,Petersen,,
Harbour Kings,Mitchell,Rao,6,0,,,Petersen,,
Harbour Kings,Mitchell,Rao,0,0,,,Petersen,,
Harbour Kings,Mitchell,Rao,4,0,,,Petersen,,
Harbour Kings,Mitchell,Rao,0,0,,,Petersen,,
Harbour Kings,Mitchell,Rao,0,0,,,Petersen,,
Harbour Kings,Rao,Mitchell,0,0,,,Iqbal,,
Harbour Kings,Rao,Mitchell,0,0,,,Iqbal,,
Harbour Kings,Rao,Mitchell,0,0,,,Iqbal,,
Harbour Kings,Rao,Mitchell,4,0,,,Iqbal,,
Harbour Kings,Rao,Mitchell,0,0,,,Iqbal,,
Harbour Kings,Rao,Mitchell,1,0,,,Iqbal,,
Harbour Kings,Rao,Mitchell,6,0,,,Petersen,,
Harbour Kings,Rao,Mitchell,1,0,,,Petersen,,
Harbour Kings,Mitchell,Rao,0,0,,,Petersen,,
Harbour Kings,Mitchell,Rao,1,0,,,Petersen,,
Harbour Kings,Rao,Mitchell,0,0,,,Petersen,,
Harbour Kings,Rao,Mitchell,0,1,wide,,Petersen,,
Harbour Kings,Rao,Mitchell,1,0,,,Petersen,,
Harbour Kings,Rao,Mitchell,1,0,,,Marsh,,
Harbour Kings,Mitchell,Rao,1,0,,,Marsh,,
Harbour Kings,Rao,Mitchell,0,0,,,Marsh,,
Harbour Kings,Rao,Mitchell,0,0,,Rao,Marsh,caught,Whitfield
Harbour Kings,Okafor,Mitchell,1,0,,,Marsh,,
Harbour Kings,Mitchell,Okafor,1,0,,,Marsh,,
Harbour Kings,Mitchell,Okafor,4,0,,,Chandra,,
Harbour Kings,Mitchell,Okafor,0,0,,,Chandra,,
Harbour Kings,Mitchell,Okafor,0,1,bye,,Chandra,,
Harbour Kings,Okafor,Mitchell,1,0,,,Chandra,,
Harbour Kings,Mitchell,Okafor,1,0,,,Chandra,,
Harbour Kings,Okafor,Mitchell,0,0,,,Chandra,,
Harbour Kings,Mitchell,Okafor,1,0,,,Silva,,
Harbour Kings,Okafor,Mitchell,0,0,,,Silva,,
Harbour Kings,Okafor,Mitchell,1,0,,,Silva,,
Harbour Kings,Mitchell,Okafor,0,0,,Mitchell,Silva,bowled,
Harbour Kings,Fernando,Okafor,1,1,no-ball,,Silva,,
Harbour Kings,Okafor,Fernando,4,0,,,Silva,,
Harbour Kings,Okafor,Fernando,6,0,,,Silva,,
Harbour Kings,Fernando,Okafor,0,0,,,Marsh,,
Harbour Kings,Fernando,Okafor,3,0,,,Marsh,,
Harbour Kings,Okafor,Fernando,0,0,,Okafor,Marsh,stumped,Joseph
Harbour Kings,Hussain,Fernando,0,0,,,Marsh,,
Harbour Kings,Hussain,Fernando,1,0,,,Marsh,,
Harbour Kings,Fernando,Hussain,0,0,,,Marsh,,
Harbour Kings,Hussain,Fernando,2,0,,,Chandra,,
Harbour Kings,Hussain,Fernando,1,0,,,Chandra,,
Harbour Kings,Fernando,Hussain,1,0,,,Chandra,,
Harbour Kings,Hussain,Fernando,0,0,,,Chandra,,
Harbour Kings,Hussain,Fernando,0,0,,,Chandra,,
Harbour Kings,Hussain,Fernando,0,1,wide,,Chandra,,
Harbour Kings,Hussain,Fernando,1,0,,,Chandra,,
Harbour Kings,Hussain,Fernando,1,0,,,Silva,,
Harbour Kings,Fernando,Hussain,4,0,,,Silva,,
Harbour Kings,Fernando,Hussain,4,0,,,Silva,,
Harbour Kings,Fernando,Hussain,1,0,,,Silva,,
Harbour Kings,Hussain,Fernando,0,0,,,Silva,,
Harbour Kings,Hussain,Fernando,1,0,,,Silva,,
Harbour Kings,Hussain,Fernando,4,0,,,Marsh,,
Harbour Kings,Hussain,Fernando,0,0,,,Marsh,,
Harbour Kings,Hussain,Fernando,2,0,,,Marsh,,
Harbour Kings,Hussain,Fernando,1,0,,,Marsh,,
Harbour Kings,Fernando,Hussain,1,0,,,Marsh,,
Harbour Kings,Hussain,Fernando,0,0,,,Marsh,,
Harbour Kings,Fernando,Hussain,1,0,,,Chandra,,
Harbour Kings,Hussain,Fernando,0,0,,,Chandra,,
Harbour Kings,Hussain,Fernando,0,1,wide,,Chandra,,
Harbour Kings,Hussain,Fernando,1,0,,,Chandra,,
Harbour Kings,Fernando,Hussain,2,0,,,Chandra,,
Harbour Kings,Fernando,Hussain,4,0,,,Chandra,,
Harbour Kings,Fernando,Hussain,1,0,,,Chandra,,
Harbour Kings,Fernando,Hussain,0,1,wide,,Silva,,
Harbour Kings,Fernando,Hussain,2,0,,,Silva,,
Harbour Kings,Fernando,Hussain,4,0,,,Silva,,
Harbour Kings,Fernando,Hussain,1,0,,,Silva,,
Harbour Kings,Hussain,Fernando,1,0,,,Silva,,
Harbour Kings,Fernando,Hussain,1,0,,,Silva,,
Harbour Kings,Hussain,Fernando,2,0,,,Silva,,
Harbour Kings,Fernando,Hussain,1,0,,,Marsh,,
Harbour Kings,Hussain,Fernando,0,0,,,Marsh,,
Harbour Kings,Hussain,Fernando,1,0,,,Marsh,,
Harbour Kings,Fernando,Hussain,6,0,,,Marsh,,
Harbour Kings,Fernando,Hussain,1,0,,,Marsh,,
Harbour Kings,Hussain,Fernando,0,0,,,Marsh,,
Harbour Kings,Fernando,Hussain,1,0,,,Chandra,,
Harbour Kings,Hussain,Fernando,4,0,,,Chandra,,
Harbour Kings,Hussain,Fernando,1,0,,,Chandra,,
Harbour Kings,Fernando,Hussain,1,0,,,Chandra,,
Harbour Kings,Hussain,Fernando,0,0,,Hussain,Chandra,caught,Chandra
Harbour Kings,Clarke,Fernando,6,0,,,Chandra,,
Harbour Kings,Fernando,Clarke,0,0,,,Silva,,
Harbour Kings,Fernando,Clarke,1,0,,,Silva,,
Harbour Kings,Clarke,Fernando,2,0,,,Silva,,
Harbour Kings,Clarke,Fernando,4,0,,,Silva,,
Harbour Kings,Clarke,Fernando,0,0,,,Silva,,
Harbour Kings,Clarke,Fernando,6,0,,,Silva,,
Harbour Kings,Fernando,Clarke,3,0,,,Iqbal,,
Harbour Kings,Clarke,Fernando,1,0,,,Iqbal,,
Harbour Kings,Fernando,Clarke,6,0,,,Iqbal,,
Harbour Kings,Fernando,Clarke,1,0,,,Iqbal,,
Harbour Kings,Clarke,Fernando,2,0,,,Iqbal,,
Harbour Kings,Clarke,Fernando,0,0,,,Iqbal,,
Harbour Kings,Fernando,Clarke,0,0,,,Petersen,,
Harbour Kings,Fernando,Clarke,0,0,,Fernando,Petersen,lbw,
Harbour Kings,Naidoo,Clarke,0,1,leg-bye,,Petersen,,
Harbour Kings,Clarke,Naidoo,2,0,,,Petersen,,
Harbour Kings,Clarke,Naidoo,4,0,,,Petersen,,
Harbour Kings,Clarke,Naidoo,1,0,,,Petersen,,
Harbour Kings,Clarke,Naidoo,0,0,,,Iqbal,,
Harbour Kings,Clarke,Naidoo,0,0,,Clarke,Iqbal,run-out,Dlamini
Harbour Kings,Baptiste,Naidoo,2,0,,,Iqbal,,
Harbour Kings,Baptiste,Naidoo,1,0,,,Iqbal,,
Harbour Kings,Naidoo,Baptiste,4,0,,,Iqbal,,
Harbour Kings,Naidoo,Baptiste,1,0,,,Iqbal,,
Harbour Kings,Naidoo,Baptiste,1,0,,,Petersen,,
Harbour Kings,Baptiste,Naidoo,1,0,,,Petersen,,
Harbour Kings,Naidoo,Baptiste,1,0,,,Petersen,,
Harbour Kings,Baptiste,Naidoo,1,0,,,Petersen,,
Harbour Kings,Naidoo,Baptiste,0,0,,,Petersen,,
Harbour Kings,Naidoo,Baptiste,1,0,,,Petersen,,
Valley Strikers,Sharma,Whitfield,1,0,,,Baptiste,,
Valley Strikers,Whitfield,Sharma,1,0,,,Baptiste,,
Valley Strikers,Sharma,Whitfield,1,0,,,Baptiste,,
Valley Strikers,Whitfield,Sharma,2,0,,,Baptiste,,
Valley Strikers,Whitfield,Sharma,1,0,,,Baptiste,,
Valley Strikers,Sharma,Whitfield,4,0,,,Baptiste,,
Valley Strikers,Whitfield,Sharma,0,0,,,Yousaf,,
Valley Strikers,Whitfield,Sharma,0,0,,,Yousaf,,
Valley Strikers,Whitfield,Sharma,1,0,,,Yousaf,,
Valley Strikers,Sharma,Whitfield,1,0,,,Yousaf,,
Valley Strikers,Whitfield,Sharma,1,0,,,Yousaf,,
Valley Strikers,Sharma,Whitfield,4,0,,,Yousaf,,
Valley Strikers,Whitfield,Sharma,0,0,,,Baptiste,,
Valley Strikers,Whitfield,Sharma,0,0,,,Baptiste,,
Valley Strikers,Whitfield,Sharma,0,1,no-ball,,Baptiste,,
Valley Strikers,Whitfield,Sharma,2,0,,,Baptiste,,
Valley Strikers,Whitfield,Sharma,1,0,,,Baptiste,,
Valley Strikers,Sharma,Whitfield,6,0,,,Baptiste,,
Valley Strikers,Sharma,Whitfield,1,0,,,Baptiste,,
Valley Strikers,Sharma,Whitfield,6,0,,,Yousaf,,
Valley Strikers,Sharma,Whitfield,1,0,,,Yousaf,,
Valley Strikers,Whitfield,Sharma,1,0,,,Yousaf,,
Valley Strikers,Sharma,Whitfield,1,0,,,Yousaf,,
Valley Strikers,Whitfield,Sharma,1,0,,,Yousaf,,
Valley Strikers,Sharma,Whitfield,0,1,wide,,Yousaf,,
Valley Strikers,Sharma,Whitfield,0,0,,,Yousaf,,
Valley Strikers,Whitfield,Sharma,1,0,,,Naidoo,,
Valley Strikers,Sharma,Whitfield,2,0,,,Naidoo,,
Valley Strikers,Sharma,Whitfield,1,0,,,Naidoo,,
Valley Strikers,Whitfield,Sharma,0,0,,,Naidoo,,
Valley Strikers,Whitfield,Sharma,1,0,,,Naidoo,,
Valley Strikers,Sharma,Whitfield,0,0,,Sharma,Naidoo,caught,Okafor
Valley Strikers,Whitfield,Dlamini,1,0,,,Tait,,
Valley Strikers,Dlamini,Whitfield,4,0,,,Tait,,
Valley Strikers,Dlamini,Whitfield,2,0,,,Tait,,
Valley Strikers,Dlamini,Whitfield,1,0,,,Tait,,
Valley Strikers,Whitfield,Dlamini,6,0,,,Tait,,
Valley Strikers,Whitfield,Dlamini,0,0,,,Tait,,
Valley Strikers,Dlamini,Whitfield,0,0,,,Clarke,,
Valley Strikers,Dlamini,Whitfield,0,0,,,Clarke,,
Valley Strikers,Dlamini,Whitfield,0,0,,Dlamini,Clarke,lbw,
Valley Strikers,Rahman,Whitfield,4,0,,,Clarke,,
Valley Strikers,Rahman,Whitfield,1,0,,,Clarke,,
Valley Strikers,Whitfield,Rahman,1,0,,,Clarke,,
Valley Strikers,Whitfield,Rahman,1,0,,,Naidoo,,
Valley Strikers,Rahman,Whitfield,0,1,wide,,Naidoo,,
Valley Strikers,Rahman,Whitfield,0,1,wide,,Naidoo,,
Valley Strikers,Rahman,Whitfield,0,0,,,Naidoo,,
Valley Strikers,Rahman,Whitfield,1,0,,,Naidoo,,
Valley Strikers,Whitfield,Rahman,1,0,,,Naidoo,,
Valley Strikers,Rahman,Whitfield,1,0,,,Naidoo,,
Valley Strikers,Whitfield,Rahman,6,0,,,Naidoo,,
Valley Strikers,Rahman,Whitfield,0,0,,,Tait,,
Valley Strikers,Rahman,Whitfield,0,0,,,Tait,,
Valley Strikers,Rahman,Whitfield,0,0,,,Tait,,
Valley Strikers,Rahman,Whitfield,1,0,,,Tait,,
Valley Strikers,Whitfield,Rahman,0,0,,,Tait,,
Valley Strikers,Whitfield,Rahman,0,0,,,Tait,,
Valley Strikers,Rahman,Whitfield,4,0,,,Clarke,,
Valley Strikers,Rahman,Whitfield,0,0,,,Clarke,,
Valley Strikers,Rahman,Whitfield,1,0,,,Clarke,,
Valley Strikers,Whitfield,Rahman,0,0,,,Clarke,,
Valley Strikers,Whitfield,Rahman,0,0,,,Clarke,,
Valley Strikers,Whitfield,Rahman,0,0,,Whitfield,Clarke,caught,Rao
Valley Strikers,Rahman,Joseph,0,0,,,Naidoo,,
Valley Strikers,Rahman,Joseph,0,0,,,Naidoo,,
Valley Strikers,Rahman,Joseph,0,0,,,Naidoo,,
Valley Strikers,Rahman,Joseph,0,0,,,Naidoo,,
Valley Strikers,Rahman,Joseph,1,0,,,Naidoo,,
Valley Strikers,Joseph,Rahman,0,0,,Joseph,Naidoo,run-out,Fernando
Valley Strikers,Rahman,O'Brien,1,0,,,Tait,,
Valley Strikers,O'Brien,Rahman,0,0,,,Tait,,
Valley Strikers,O'Brien,Rahman,0,0,,,Tait,,
Valley Strikers,O'Brien,Rahman,1,0,,,Tait,,
Valley Strikers,Rahman,O'Brien,0,0,,Rahman,Tait,stumped,Mitchell
Valley Strikers,Silva,O'Brien,0,0,,Silva,Tait,bowled,
Valley Strikers,O'Brien,Marsh,1,0,,,Clarke,,
Valley Strikers,Marsh,O'Brien,0,0,,,Clarke,,
Valley Strikers,Marsh,O'Brien,0,0,,,Clarke,,
Valley Strikers,Marsh,O'Brien,2,0,,,Clarke,,
Valley Strikers,Marsh,O'Brien,4,0,,,Clarke,,
Valley Strikers,Marsh,O'Brien,1,0,,,Clarke,,
Valley Strikers,Marsh,O'Brien,0,0,,,Naidoo,,
Valley Strikers,Marsh,O'Brien,1,0,,,Naidoo,,
Valley Strikers,O'Brien,Marsh,1,0,,,Naidoo,,
Valley Strikers,Marsh,O'Brien,6,0,,,Naidoo,,
Valley Strikers,Marsh,O'Brien,1,0,,,Naidoo,,
Valley Strikers,O'Brien,Marsh,1,0,,,Naidoo,,
Valley Strikers,O'Brien,Marsh,0,0,,,Tait,,
Valley Strikers,O'Brien,Marsh,4,0,,,Tait,,
Valley Strikers,O'Brien,Marsh,4,0,,,Tait,,
Valley Strikers,O'Brien,Marsh,0,1,bye,,Tait,,
Valley Strikers,Marsh,O'Brien,1,0,,,Tait,,
Valley Strikers,O'Brien,Marsh,0,0,,,Tait,,
Valley Strikers,Marsh,O'Brien,1,0,,,Clarke,,
Valley Strikers,O'Brien,Marsh,6,0,,,Clarke,,
Valley Strikers,O'Brien,Marsh,6,0,,,Clarke,,
Valley Strikers,O'Brien,Marsh,2,0,,,Clarke,,
Valley Strikers,O'Brien,Marsh,4,0,,,Clarke,,
Valley Strikers,O'Brien,Marsh,1,0,,,Clarke,,
Valley Strikers,O'Brien,Marsh,0,0,,O'Brien,Baptiste,caught,Hussain
Valley Strikers,Iqbal,Marsh,1,0,,,Baptiste,,
Valley Strikers,Marsh,Iqbal,1,0,,,Baptiste,,
Valley Strikers,Iqbal,Marsh,1,0,,,Baptiste,,
Valley Strikers,Marsh,Iqbal,0,1,wide,,Baptiste,,
Valley Strikers,Marsh,Iqbal,2,0,,,Baptiste,,
Valley Strikers,Marsh,Iqbal,0,1,leg-bye,,Baptiste,,
Valley Strikers,Marsh,Iqbal,0,5,wide,,Yousaf,,
Valley Strikers,Marsh,Iqbal,1,0,,,Yousaf,,
Valley Strikers,Iqbal,Marsh,4,0,,,Yousaf,,
Valley Strikers,Iqbal,Marsh,6,0,,,Yousaf,,
Valley Strikers,Iqbal,Marsh,0,0,,,Yousaf,,
Valley Strikers,Iqbal,Marsh,4,0,,,Yousaf,,
Valley Strikers,Iqbal,Marsh,0,0,,,Yousaf,,
Valley Strikers,Marsh,Iqbal,1,0,,,Baptiste,,
Valley Strikers,Iqbal,Marsh,1,0,,,Baptiste,,
Valley Strikers,Marsh,Iqbal,4,0,,,Baptiste,,
Valley Strikers,Marsh,Iqbal,1,0,,,Baptiste,,
Valley Strikers,Iqbal,Marsh,1,0,,,Baptiste,,
Valley Strikers,Marsh,Iqbal,0,0,,,Baptiste,,
Valley Strikers,Iqbal,Marsh,1,0,,,Yousaf,,
Valley Strikers,Marsh,Iqbal,0,1,wide,,Yousaf,,
Valley Strikers,Marsh,Iqbal,6,0,,,Yousaf,,
Valley Strikers,Marsh,Iqbal,4,0,,,Yousaf,,
Valley Strikers,Marsh,Iqbal,1,0,,,Yousaf,,
Valley Strikers,Iqbal,Marsh,6,0,,,Yousaf,,
