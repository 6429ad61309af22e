inode.c:57
namei.c:21
journal.c:9
resize.c:130
xattr.c:7
