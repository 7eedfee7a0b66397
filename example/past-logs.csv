species,grade,length_cm,top_mm
Spruce,B,503,186
Spruce,A,443,236
Spruce,A,412,233
Spruce,B,473,287
Spruce,B,503,324
Spruce,A,504,204
Spruce,B,382,382
Birch,B,442,337
Spruce,B,441,210
Spruce,C,305,114
Spruce,B,501,166
Spruce,C,406,210
Spruce,B,503,156
Spruce,A,383,336
Spruce,C,505,106
Spruce,B,565,204
Spruce,A,565,145
Spruce,B,442,256
Spruce,B,442,188
Spruce,B,442,243
Spruce,B,561,301
Spruce,A,411,214
Spruce,B,442,263
Spruce,B,564,245
Spruce,B,503,221
Spruce,C,405,162
Spruce,B,471,225
Spruce,B,471,243
Spruce,C,407,79
Spruce,C,507,126
Spruce,C,405,138
Spruce,A,502,434
Spruce,C,406,376
Spruce,C,406,238
Spruce,A,565,253
Spruce,B,441,269
Spruce,B,471,180
Spruce,B,443,168
Spruce,C,506,128
Spruce,A,383,366
Spruce,B,561,254
Spruce,A,413,184
Spruce,B,503,217
Spruce,B,503,210
Spruce,C,307,289
Spruce,C,405,102
Spruce,A,443,285
Birch,B,473,143
Spruce,C,307,122
Spruce,B,442,259
Spruce,A,564,321
Spruce,B,532,303
Spruce,B,505,346
Spruce,B,562,256
Spruce,B,413,365
Spruce,B,566,185
Spruce,B,565,520
Spruce,A,561,192
Spruce,A,501,240
Spruce,C,407,132
Spruce,A,443,490
Spruce,A,563,200
Spruce,B,442,193
Spruce,B,566,160
Spruce,B,472,202
Spruce,A,532,213
Spruce,B,504,313
Spruce,A,505,248
Spruce,B,412,450
Spruce,B,561,219
Spruce,B,441,167
Spruce,B,471,292
Spruce,A,441,230
Spruce,C,505,286
Spruce,A,413,349
Spruce,B,441,303
Spruce,A,503,349
Spruce,B,504,230
Spruce,C,306,348
Spruce,B,382,297
Spruce,B,566,400
Spruce,C,507,134
Spruce,B,473,153
Spruce,C,307,326
Spruce,C,506,144
Spruce,B,411,322
Spruce,B,503,318
Birch,A,443,159
Spruce,C,507,121
Spruce,A,503,184
Spruce,A,411,348
Spruce,A,381,279
Spruce,B,443,222
Spruce,B,505,520
Spruce,B,503,242
Spruce,A,504,147
Spruce,C,407,124
Spruce,B,442,362
Spruce,B,473,193
Spruce,B,413,520
Spruce,A,441,186
Spruce,C,307,166
Spruce,C,305,107
Spruce,B,503,264
Spruce,A,441,252
Spruce,A,442,281
Spruce,B,502,219
Spruce,A,381,209
Spruce,A,503,169
Spruce,B,411,272
Spruce,B,441,165
Spruce,B,503,497
Spruce,B,562,285
Spruce,C,507,285
Spruce,B,563,212
Spruce,C,305,114
Spruce,B,561,301
Spruce,A,561,183
Spruce,C,306,123
Spruce,B,443,317
