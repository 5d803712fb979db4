2024-01-01 00:00,130
2024-01-01 01:00,113
2024-01-01 02:00,68
2024-01-01 03:00,5
2024-01-01 04:00,-59
2024-01-01 05:00,-108
2024-01-01 06:00,-129
2024-01-01 07:00,-118
2024-01-01 08:00,-77
2024-01-01 09:00,-16
2024-01-01 10:00,49
2024-01-01 11:00,101
2024-01-01 12:00,128
2024-01-01 13:00,122
2024-01-01 14:00,85
2024-01-01 15:00,26
2024-01-01 16:00,-39
2024-01-01 17:00,-94
2024-01-01 18:00,-125
2024-01-01 19:00,-124
2024-01-01 20:00,-92
2024-01-01 21:00,-36
2024-01-01 22:00,28
2024-01-01 23:00,86
2024-01-02 00:00,121
2024-01-02 01:00,126
2024-01-02 02:00,98
2024-01-02 03:00,46
2024-01-02 04:00,-18
2024-01-02 05:00,-77
2024-01-02 06:00,-116
2024-01-02 07:00,-126
2024-01-02 08:00,-104
2024-01-02 09:00,-55
2024-01-02 10:00,7
2024-01-02 11:00,67
2024-01-02 12:00,110
2024-01-02 13:00,125
2024-01-02 14:00,108
2024-01-02 15:00,64
2024-01-02 16:00,3
2024-01-02 17:00,-57
2024-01-02 18:00,-104
2024-01-02 19:00,-123
2024-01-02 20:00,-111
2024-01-02 21:00,-72
2024-01-02 22:00,-14
2024-01-02 23:00,47
2024-01-03 00:00,96
2024-01-03 01:00,120
2024-01-03 02:00,114
2024-01-03 03:00,79
2024-01-03 04:00,24
2024-01-03 05:00,-37
2024-01-03 06:00,-88
2024-01-03 07:00,-116
2024-01-03 08:00,-115
2024-01-03 09:00,-85
2024-01-03 10:00,-33
2024-01-03 11:00,26
2024-01-03 12:00,79
2024-01-03 13:00,111
2024-01-03 14:00,115
2024-01-03 15:00,90
2024-01-03 16:00,42
2024-01-03 17:00,-15
2024-01-03 18:00,-69
2024-01-03 19:00,-105
2024-01-03 20:00,-114
2024-01-03 21:00,-94
2024-01-03 22:00,-51
2024-01-03 23:00,5
2024-01-04 00:00,59
2024-01-04 01:00,98
2024-01-04 02:00,112
2024-01-04 03:00,97
2024-01-04 04:00,58
2024-01-04 05:00,5
2024-01-04 06:00,-49
2024-01-04 07:00,-90
2024-01-04 08:00,-108
2024-01-04 09:00,-99
2024-01-04 10:00,-65
2024-01-04 11:00,-15
2024-01-04 12:00,38
2024-01-04 13:00,81
2024-01-04 14:00,104
2024-01-04 15:00,100
2024-01-04 16:00,71
2024-01-04 17:00,25
2024-01-04 18:00,-28
2024-01-04 19:00,-72
2024-01-04 20:00,-98
2024-01-04 21:00,-100
2024-01-04 22:00,-76
2024-01-04 23:00,-34
2024-01-05 00:00,17
2024-01-05 01:00,63
2024-01-05 02:00,92
2024-01-05 03:00,98
2024-01-05 04:00,80
2024-01-05 05:00,42
2024-01-05 06:00,-6
2024-01-05 07:00,-52
2024-01-05 08:00,-85
2024-01-05 09:00,-96
2024-01-05 10:00,-83
2024-01-05 11:00,-49
2024-01-05 12:00,-4
2024-01-05 13:00,42
2024-01-05 14:00,77
2024-01-05 15:00,92
2024-01-05 16:00,84
2024-01-05 17:00,56
2024-01-05 18:00,14
2024-01-05 19:00,-32
2024-01-05 20:00,-68
2024-01-05 21:00,-88
2024-01-05 22:00,-85
2024-01-05 23:00,-61
2024-01-06 00:00,-23
2024-01-06 01:00,21
2024-01-06 02:00,59
2024-01-06 03:00,82
2024-01-06 04:00,84
2024-01-06 05:00,66
2024-01-06 06:00,32
2024-01-06 07:00,-10
2024-01-06 08:00,-49
2024-01-06 09:00,-75
2024-01-06 10:00,-83
2024-01-06 11:00,-70
2024-01-06 12:00,-40
2024-01-06 13:00,0
2024-01-06 14:00,39
2024-01-06 15:00,68
2024-01-06 16:00,80
2024-01-06 17:00,72
2024-01-06 18:00,47
2024-01-06 19:00,10
2024-01-06 20:00,-29
2024-01-06 21:00,-60
2024-01-06 22:00,-76
2024-01-06 23:00,-74
2024-01-07 00:00,-53
2024-01-07 01:00,-20
2024-01-07 02:00,18
2024-01-07 03:00,51
2024-01-07 04:00,71
2024-01-07 05:00,74
2024-01-07 06:00,59
2024-01-07 07:00,29
2024-01-07 08:00,-7
2024-01-07 09:00,-42
2024-01-07 10:00,-65
2024-01-07 11:00,-73
2024-01-07 12:00,-63
2024-01-07 13:00,-38
2024-01-07 14:00,-3
2024-01-07 15:00,32
2024-01-07 16:00,59
2024-01-07 17:00,71
2024-01-07 18:00,76
2024-01-07 19:00,65
2024-01-07 20:00,44
2024-01-07 21:00,19
2024-01-07 22:00,-1
2024-01-07 23:00,-8
2024-01-08 00:00,1
2024-01-08 01:00,28
2024-01-08 02:00,66
2024-01-08 03:00,111
2024-01-08 04:00,153
2024-01-08 05:00,184
2024-01-08 06:00,200
2024-01-08 07:00,199
2024-01-08 08:00,183
2024-01-08 09:00,160
2024-01-08 10:00,136
2024-01-08 11:00,121
2024-01-08 12:00,120
2024-01-08 13:00,136
2024-01-08 14:00,148
2024-01-08 15:00,170
2024-01-08 16:00,194
2024-01-08 17:00,213
2024-01-08 18:00,219
2024-01-08 19:00,208
2024-01-08 20:00,181
2024-01-08 21:00,141
2024-01-08 22:00,96
2024-01-08 23:00,54
2024-01-09 00:00,23
2024-01-09 01:00,9
2024-01-09 02:00,12
2024-01-09 03:00,29
2024-01-09 04:00,54
2024-01-09 05:00,78
2024-01-09 06:00,93
2024-01-09 07:00,93
2024-01-09 08:00,75
2024-01-09 09:00,41
2024-01-09 10:00,7
2024-01-09 11:00,-30
2024-01-09 12:00,-59
2024-01-09 13:00,-74
2024-01-09 14:00,-71
2024-01-09 15:00,-50
2024-01-09 16:00,-17
2024-01-09 17:00,20
2024-01-09 18:00,54
2024-01-09 19:00,74
2024-01-09 20:00,76
2024-01-09 21:00,59
2024-01-09 22:00,28
2024-01-09 23:00,-11
2024-01-10 00:00,-47
2024-01-10 01:00,-72
2024-01-10 02:00,-80
2024-01-10 03:00,-68
2024-01-10 04:00,-38
2024-01-10 05:00,1
2024-01-10 06:00,40
2024-01-10 07:00,70
2024-01-10 08:00,83
2024-01-10 09:00,75
2024-01-10 10:00,49
2024-01-10 11:00,10
2024-01-10 12:00,-32
2024-01-10 13:00,-66
2024-01-10 14:00,-84
2024-01-10 15:00,-82
2024-01-10 16:00,-58
2024-01-10 17:00,-20
2024-01-10 18:00,23
2024-01-10 19:00,62
2024-01-10 20:00,85
2024-01-10 21:00,87
2024-01-10 22:00,68
2024-01-10 23:00,31
2024-01-11 00:00,-14
2024-01-11 01:00,-56
2024-01-11 02:00,-84
2024-01-11 03:00,-92
2024-01-11 04:00,-76
2024-01-11 05:00,-41
2024-01-11 06:00,4
2024-01-11 07:00,50
2024-01-11 08:00,83
2024-01-11 09:00,96
2024-01-11 10:00,84
2024-01-11 11:00,52
2024-01-11 12:00,6
2024-01-11 13:00,-42
2024-01-11 14:00,-80
2024-01-11 15:00,-98
2024-01-11 16:00,-92
2024-01-11 17:00,-62
2024-01-11 18:00,-16
2024-01-11 19:00,34
2024-01-11 20:00,76
2024-01-11 21:00,100
2024-01-11 22:00,98
2024-01-11 23:00,72
2024-01-12 00:00,27
2024-01-12 01:00,-25
2024-01-12 02:00,-71
2024-01-12 03:00,-100
2024-01-12 04:00,-104
2024-01-12 05:00,-81
2024-01-12 06:00,-37
2024-01-12 07:00,16
2024-01-12 08:00,66
2024-01-12 09:00,99
2024-01-12 10:00,108
2024-01-12 11:00,89
2024-01-12 12:00,48
2024-01-12 13:00,-6
2024-01-12 14:00,-59
2024-01-12 15:00,-97
2024-01-12 16:00,-111
2024-01-12 17:00,-97
2024-01-12 18:00,-58
2024-01-12 19:00,-4
2024-01-12 20:00,51
2024-01-12 21:00,94
2024-01-12 22:00,114
2024-01-12 23:00,104
2024-01-13 00:00,68
2024-01-13 01:00,15
2024-01-13 02:00,-43
2024-01-13 03:00,-90
2024-01-13 04:00,-115
2024-01-13 05:00,-110
2024-01-13 06:00,-78
2024-01-13 07:00,-25
2024-01-13 08:00,34
2024-01-13 09:00,85
2024-01-13 10:00,115
2024-01-13 11:00,116
2024-01-13 12:00,87
2024-01-13 13:00,36
2024-01-13 14:00,-24
2024-01-13 15:00,-79
2024-01-13 16:00,-114
2024-01-13 17:00,-120
2024-01-13 18:00,-95
2024-01-13 19:00,-47
2024-01-13 20:00,14
2024-01-13 21:00,72
2024-01-13 22:00,112
2024-01-13 23:00,123
2024-01-14 00:00,103
2024-01-14 01:00,57
2024-01-14 02:00,-4
2024-01-14 03:00,-64
2024-01-14 04:00,-108
2024-01-14 05:00,-125
2024-01-14 06:00,-110
2024-01-14 07:00,-67
2024-01-14 08:00,-6
2024-01-14 09:00,56
2024-01-14 10:00,104
2024-01-14 11:00,126
2024-01-14 12:00,116
2024-01-14 13:00,76
2024-01-14 14:00,17
2024-01-14 15:00,-47
2024-01-14 16:00,-99
2024-01-14 17:00,-126
2024-01-14 18:00,-121
2024-01-14 19:00,-85
2024-01-14 20:00,-28
2024-01-14 21:00,37
2024-01-14 22:00,92
2024-01-14 23:00,124
2024-01-15 00:00,125
2024-01-15 01:00,93
2024-01-15 02:00,38
2024-01-15 03:00,-27
2024-01-15 04:00,-85
2024-01-15 05:00,-122
2024-01-15 06:00,-128
2024-01-15 07:00,-101
2024-01-15 08:00,-48
2024-01-15 09:00,17
2024-01-15 10:00,77
2024-01-15 11:00,118
2024-01-15 12:00,129
2024-01-15 13:00,117
2024-01-15 14:00,78
2024-01-15 15:00,24
2024-01-15 16:00,-29
2024-01-15 17:00,-64
2024-01-15 18:00,-70
2024-01-15 19:00,-43
2024-01-15 20:00,13
2024-01-15 21:00,85
2024-01-15 22:00,159
2024-01-15 23:00,218
2024-01-16 00:00,250
2024-01-16 01:00,228
2024-01-16 02:00,176
2024-01-16 03:00,105
2024-01-16 04:00,30
2024-01-16 05:00,-32
2024-01-16 06:00,-68
2024-01-16 07:00,-72
2024-01-16 08:00,-44
2024-01-16 09:00,4
2024-01-16 10:00,59
2024-01-16 11:00,104
2024-01-16 12:00,125
2024-01-16 13:00,124
2024-01-16 14:00,92
2024-01-16 15:00,36
2024-01-16 16:00,-29
2024-01-16 17:00,-86
2024-01-16 18:00,-121
2024-01-16 19:00,-126
2024-01-16 20:00,-98
2024-01-16 21:00,-45
2024-01-16 22:00,18
2024-01-16 23:00,77
2024-01-17 00:00,117
2024-01-17 01:00,126
2024-01-17 02:00,103
2024-01-17 03:00,55
2024-01-17 04:00,-8
2024-01-17 05:00,-68
2024-01-17 06:00,-111
2024-01-17 07:00,-125
2024-01-17 08:00,-108
2024-01-17 09:00,-63
2024-01-17 10:00,-3
2024-01-17 11:00,58
2024-01-17 12:00,104
2024-01-17 13:00,123
2024-01-17 14:00,111
2024-01-17 15:00,71
2024-01-17 16:00,13
2024-01-17 17:00,-48
2024-01-17 18:00,-96
2024-01-17 19:00,-120
2024-01-17 20:00,-114
2024-01-17 21:00,-78
2024-01-17 22:00,-23
2024-01-17 23:00,37
2024-01-18 00:00,88
2024-01-18 01:00,116
2024-01-18 02:00,115
2024-01-18 03:00,84
2024-01-18 04:00,33
2024-01-18 05:00,-27
2024-01-18 06:00,-79
2024-01-18 07:00,-111
2024-01-18 08:00,-115
2024-01-18 09:00,-90
2024-01-18 10:00,-42
2024-01-18 11:00,16
2024-01-18 12:00,70
2024-01-18 13:00,105
2024-01-18 14:00,114
2024-01-18 15:00,94
2024-01-18 16:00,50
2024-01-18 17:00,-6
2024-01-18 18:00,-60
2024-01-18 19:00,-98
2024-01-18 20:00,-112
2024-01-18 21:00,-97
2024-01-18 22:00,-58
2024-01-18 23:00,-5
2024-01-19 00:00,49
2024-01-19 01:00,90
2024-01-19 02:00,108
2024-01-19 03:00,99
2024-01-19 04:00,65
2024-01-19 05:00,15
2024-01-19 06:00,-39
2024-01-19 07:00,-82
2024-01-19 08:00,-104
2024-01-19 09:00,-100
2024-01-19 10:00,-71
2024-01-19 11:00,-24
2024-01-19 12:00,28
2024-01-19 13:00,73
2024-01-19 14:00,99
2024-01-19 15:00,100
2024-01-19 16:00,76
2024-01-19 17:00,33
2024-01-19 18:00,-18
2024-01-19 19:00,-63
2024-01-19 20:00,-93
2024-01-19 21:00,-98
2024-01-19 22:00,-80
2024-01-19 23:00,-41
2024-01-20 00:00,7
2024-01-20 01:00,53
2024-01-20 02:00,85
2024-01-20 03:00,96
2024-01-20 04:00,83
2024-01-20 05:00,49
2024-01-20 06:00,3
2024-01-20 07:00,-43
2024-01-20 08:00,-77
2024-01-20 09:00,-92
2024-01-20 10:00,-84
2024-01-20 11:00,-55
2024-01-20 12:00,-13
2024-01-20 13:00,32
2024-01-20 14:00,69
2024-01-20 15:00,88
2024-01-20 16:00,85
2024-01-20 17:00,61
2024-01-20 18:00,22
2024-01-20 19:00,-22
2024-01-20 20:00,-60
2024-01-20 21:00,-82
2024-01-20 22:00,-85
2024-01-20 23:00,-66
2024-01-21 00:00,-31
2024-01-21 01:00,11
2024-01-21 02:00,50
2024-01-21 03:00,76
2024-01-21 04:00,83
2024-01-21 05:00,70
2024-01-21 06:00,39
2024-01-21 07:00,-1
2024-01-21 08:00,-40
2024-01-21 09:00,-68
2024-01-21 10:00,-80
2024-01-21 11:00,-72
2024-01-21 12:00,-46
2024-01-21 13:00,-10
2024-01-21 14:00,29
2024-01-21 15:00,60
2024-01-21 16:00,76
2024-01-21 17:00,74
2024-01-21 18:00,53
2024-01-21 19:00,19
2024-01-21 20:00,-19
2024-01-21 21:00,-52
2024-01-21 22:00,-72
2024-01-21 23:00,-74
2024-01-22 00:00,-58
2024-01-22 01:00,-29
2024-01-22 02:00,8
2024-01-22 03:00,42
2024-01-22 04:00,66
2024-01-22 05:00,73
2024-01-22 06:00,63
2024-01-22 07:00,37
2024-01-22 08:00,3
2024-01-22 09:00,-32
2024-01-22 10:00,-59
2024-01-22 11:00,-71
2024-01-22 12:00,-66
2024-01-22 13:00,-45
2024-01-22 14:00,-13
2024-01-22 15:00,22
2024-01-22 16:00,52
2024-01-22 17:00,68
2024-01-22 18:00,69
2024-01-22 19:00,52
2024-01-22 20:00,23
2024-01-22 21:00,-12
2024-01-22 22:00,-43
2024-01-22 23:00,-64
2024-01-23 00:00,-70
2024-01-23 01:00,-58
2024-01-23 02:00,-33
2024-01-23 03:00,1
2024-01-23 04:00,34
2024-01-23 05:00,59
2024-01-23 06:00,70
2024-01-23 07:00,64
2024-01-23 08:00,42
2024-01-23 09:00,10
2024-01-23 10:00,-25
2024-01-23 11:00,-53
2024-01-23 12:00,-69
2024-01-23 13:00,-68
2024-01-23 14:00,-50
2024-01-23 15:00,-20
2024-01-23 16:00,15
2024-01-23 17:00,46
2024-01-23 18:00,67
2024-01-23 19:00,71
2024-01-23 20:00,58
2024-01-23 21:00,30
2024-01-23 22:00,-5
2024-01-23 23:00,-39
2024-01-24 00:00,-63
2024-01-24 01:00,-73
2024-01-24 02:00,-65
2024-01-24 03:00,-40
2024-01-24 04:00,-6
2024-01-24 05:00,30
2024-01-24 06:00,59
2024-01-24 07:00,74
2024-01-24 08:00,71
2024-01-24 09:00,50
2024-01-24 10:00,17
2024-01-24 11:00,-21
2024-01-24 12:00,-54
2024-01-24 13:00,-74
2024-01-24 14:00,-76
2024-01-24 15:00,-59
2024-01-24 16:00,-27
2024-01-24 17:00,11
2024-01-24 18:00,48
2024-01-24 19:00,72
2024-01-24 20:00,80
2024-01-24 21:00,67
2024-01-24 22:00,38
2024-01-24 23:00,-1
2024-01-25 00:00,-41
2024-01-25 01:00,-70
2024-01-25 02:00,-83
2024-01-25 03:00,-75
2024-01-25 04:00,-48
2024-01-25 05:00,-9
2024-01-25 06:00,33
2024-01-25 07:00,67
2024-01-25 08:00,84
2024-01-25 09:00,81
2024-01-25 10:00,58
2024-01-25 11:00,20
2024-01-25 12:00,-24
2024-01-25 13:00,-62
2024-01-25 14:00,-85
2024-01-25 15:00,-87
2024-01-25 16:00,-67
2024-01-25 17:00,-30
2024-01-25 18:00,15
2024-01-25 19:00,56
2024-01-25 20:00,85
2024-01-25 21:00,92
2024-01-25 22:00,76
2024-01-25 23:00,41
2024-01-26 00:00,-5
2024-01-26 01:00,-50
2024-01-26 02:00,-83
2024-01-26 03:00,-95
2024-01-26 04:00,-84
2024-01-26 05:00,-51
2024-01-26 06:00,-5
2024-01-26 07:00,43
2024-01-26 08:00,80
2024-01-26 09:00,98
2024-01-26 10:00,91
2024-01-26 11:00,61
2024-01-26 12:00,16
2024-01-26 13:00,-35
2024-01-26 14:00,-77
2024-01-26 15:00,-100
2024-01-26 16:00,-98
2024-01-26 17:00,-71
2024-01-26 18:00,-26
2024-01-26 19:00,26
2024-01-26 20:00,72
2024-01-26 21:00,100
2024-01-26 22:00,103
2024-01-26 23:00,80
2024-01-27 00:00,37
2024-01-27 01:00,-16
2024-01-27 02:00,-66
2024-01-27 03:00,-99
2024-01-27 04:00,-108
2024-01-27 05:00,-89
2024-01-27 06:00,-47
2024-01-27 07:00,7
2024-01-27 08:00,59
2024-01-27 09:00,97
2024-01-27 10:00,111
2024-01-27 11:00,97
2024-01-27 12:00,58
2024-01-27 13:00,4
2024-01-27 14:00,-52
2024-01-27 15:00,-94
2024-01-27 16:00,-114
2024-01-27 17:00,-104
2024-01-27 18:00,-68
2024-01-27 19:00,-14
2024-01-27 20:00,43
2024-01-27 21:00,90
2024-01-27 22:00,115
2024-01-27 23:00,110
2024-01-28 00:00,77
2024-01-28 01:00,25
2024-01-28 02:00,-34
2024-01-28 03:00,-85
2024-01-28 04:00,-115
2024-01-28 05:00,-115
2024-01-28 06:00,-86
2024-01-28 07:00,-35
2024-01-28 08:00,25
2024-01-28 09:00,79
2024-01-28 10:00,114
2024-01-28 11:00,120
2024-01-28 12:00,95
2024-01-28 13:00,46
2024-01-28 14:00,-15
2024-01-28 15:00,-72
2024-01-28 16:00,-112
2024-01-28 17:00,-123
2024-01-28 18:00,-103
2024-01-28 19:00,-56
2024-01-28 20:00,5
2024-01-28 21:00,65
2024-01-28 22:00,109
2024-01-28 23:00,125
2024-01-29 00:00,110
2024-01-29 01:00,66
2024-01-29 02:00,6
2024-01-29 03:00,-56
2024-01-29 04:00,-104
2024-01-29 05:00,-126
2024-01-29 06:00,-116
2024-01-29 07:00,-76
2024-01-29 08:00,-16
2024-01-29 09:00,47
2024-01-29 10:00,99
2024-01-29 11:00,126
2024-01-29 12:00,121
2024-01-29 13:00,85
2024-01-29 14:00,27
2024-01-29 15:00,-38
2024-01-29 16:00,-93
2024-01-29 17:00,-124
2024-01-29 18:00,-125
2024-01-29 19:00,-93
2024-01-29 20:00,-37
2024-01-29 21:00,28
2024-01-29 22:00,86
2024-01-29 23:00,122
2024-01-30 00:00,127
2024-01-30 01:00,100
2024-01-30 02:00,48
2024-01-30 03:00,-17
2024-01-30 04:00,-78
2024-01-30 05:00,-119
2024-01-30 06:00,-129
2024-01-30 07:00,-107
2024-01-30 08:00,-58
2024-01-30 09:00,7
2024-01-30 10:00,69
2024-01-30 11:00,114
2024-01-30 12:00,130
2024-01-30 13:00,113
2024-01-30 14:00,67
2024-01-30 15:00,4
2024-01-30 16:00,-60
2024-01-30 17:00,-109
2024-01-30 18:00,-130
2024-01-30 19:00,-118
2024-01-30 20:00,-76
2024-01-30 21:00,-15
2024-01-30 22:00,50
2024-01-30 23:00,102
2024-01-31 00:00,128
2024-01-31 01:00,121
2024-01-31 02:00,84
2024-01-31 03:00,25
2024-01-31 04:00,-40
2024-01-31 05:00,-95
2024-01-31 06:00,-125
2024-01-31 07:00,-124
2024-01-31 08:00,-91
2024-01-31 09:00,-35
2024-01-31 10:00,30
2024-01-31 11:00,87
2024-01-31 12:00,122
2024-01-31 13:00,126
2024-01-31 14:00,98
2024-01-31 15:00,45
2024-01-31 16:00,-19
2024-01-31 17:00,-78
2024-01-31 18:00,-117
2024-01-31 19:00,-126
2024-01-31 20:00,-103
2024-01-31 21:00,-54
2024-01-31 22:00,8
2024-01-31 23:00,69
