tried 128, run 24, one cord 2
groups 1, bobbins 8, repeat 24: A-B=pass A-D=pass B-C=pass B-E=pass C-F=pass D-E=pass E-F=pass
groups 1, bobbins 8, repeat 24: A-B=pass A-D=pass B-C=pass B-E=pass C-F=pass D-E=keep E-F=keep
groups 2, bobbins 8, repeat 12: A-B=pass A-D=keep B-C=pass B-E=keep C-F=keep D-E=pass E-F=pass
groups 4, bobbins 8, repeat 8: A-B=pass A-D=keep B-C=keep B-E=keep C-F=keep D-E=keep E-F=keep
groups 4, bobbins 8, repeat 4: A-B=keep A-D=keep B-C=keep B-E=pass C-F=keep D-E=keep E-F=keep
groups 4, bobbins 8, repeat 8: A-B=keep A-D=keep B-C=keep B-E=keep C-F=keep D-E=keep E-F=pass
groups 4, bobbins 8, repeat 4: A-B=keep A-D=keep B-C=keep B-E=keep C-F=keep D-E=keep E-F=keep
groups 5, bobbins 8, repeat 8: A-B=pass A-D=pass B-C=keep B-E=pass C-F=pass D-E=pass E-F=keep
groups 5, bobbins 8, repeat 8: A-B=keep A-D=pass B-C=pass B-E=pass C-F=pass D-E=keep E-F=pass
groups 6, bobbins 8, repeat 8: A-B=pass A-D=keep B-C=keep B-E=keep C-F=keep D-E=pass E-F=keep
groups 6, bobbins 8, repeat 8: A-B=keep A-D=pass B-C=keep B-E=pass C-F=keep D-E=keep E-F=keep
groups 6, bobbins 8, repeat 8: A-B=keep A-D=pass B-C=keep B-E=keep C-F=keep D-E=keep E-F=pass
groups 6, bobbins 8, repeat 8: A-B=keep A-D=pass B-C=keep B-E=keep C-F=keep D-E=keep E-F=keep
groups 6, bobbins 8, repeat 8: A-B=keep A-D=keep B-C=pass B-E=keep C-F=keep D-E=keep E-F=pass
groups 6, bobbins 8, repeat 8: A-B=keep A-D=keep B-C=pass B-E=keep C-F=keep D-E=keep E-F=keep
groups 6, bobbins 8, repeat 8: A-B=keep A-D=keep B-C=keep B-E=pass C-F=pass D-E=keep E-F=keep
groups 6, bobbins 8, repeat 8: A-B=keep A-D=keep B-C=keep B-E=keep C-F=pass D-E=keep E-F=keep
groups 6, bobbins 8, repeat 8: A-B=keep A-D=keep B-C=keep B-E=keep C-F=keep D-E=pass E-F=keep
groups 8, bobbins 8, repeat 16: A-B=pass A-D=pass B-C=keep B-E=pass C-F=pass D-E=keep E-F=keep
groups 8, bobbins 8, repeat 16: A-B=keep A-D=pass B-C=pass B-E=pass C-F=pass D-E=keep E-F=keep
groups 8, bobbins 8, repeat 16: A-B=keep A-D=pass B-C=keep B-E=pass C-F=pass D-E=pass E-F=keep
groups 8, bobbins 8, repeat 16: A-B=keep A-D=pass B-C=keep B-E=pass C-F=pass D-E=keep E-F=pass
groups 8, bobbins 8, repeat 8: A-B=keep A-D=pass B-C=keep B-E=pass C-F=pass D-E=keep E-F=keep
groups 8, bobbins 8, repeat 8: A-B=keep A-D=pass B-C=keep B-E=keep C-F=pass D-E=keep E-F=keep
