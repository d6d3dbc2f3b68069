child,rank,school
ann,1,Oak
ann,2,Elm
ann,3,Maple
ben,1,Oak
ben,2,Elm
cy,1,Elm
cy,2,Oak
dee,1,Oak
eve,1,Oak
eve,2,Maple
finn,1,Oak
finn,2,Elm
gus,1,Oak
