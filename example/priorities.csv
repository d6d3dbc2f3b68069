school,child,group
Oak,dee,sibling
Oak,eve,staff
Oak,ann,walk zone
Elm,cy,walk zone
Maple,gus,sibling
