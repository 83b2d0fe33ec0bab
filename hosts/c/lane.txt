# 16 m of a lane that runs downhill, with a station every 250 mm.
1199 1190
1195 1184
1189 1179
1186 1174
1162 1170
1130 1146
1147 1126
1164 1156
1134 1151
1142 1146
1150 1140
1146 1136
1140 1130
1134 1124
1129 1121
1126 1108
1121 1098
1115 1089
1110 1081
1104 1079
1099 1079
1095 1078
1089 1080
1084 1074
1081 1070
1075 1065
1070 1061
1064 1056
1094 1085 bump
1125 1116 bump
1120 1111 bump
1081 1069 bump
1041 1030
1035 1024
1029 1019
1026 1016
1020 1009
1016 1005
1010 1001
1006 996
999 989
964 954 drain
909 900 drain
955 944 drain
980 970
974 965
971 959
965 954
959 950
955 946
921 939
884 935
885 931
916 926
929 920
925 914
920 910
916 881
910 900
905 894
900 891
894 885
889 881
885 876
