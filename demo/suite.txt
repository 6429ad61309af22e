# name          time   flakes  kind      branches
smoke           2s     0%      required  super.c:40 inode.c:12
mount           1s     0%      optional  super.c:40
write-small     4s     0.1%    optional  super.c:40 inode.c:12 inode.c:57
write-large     45s    0.2%    optional  super.c:40 inode.c:12 inode.c:57 extent.c:88
write-large-v2  50s    0%      optional  super.c:40 inode.c:12 inode.c:57 extent.c:88
rename          3s     0%      optional  super.c:40 namei.c:21
stress          20s    15%     optional  super.c:40 namei.c:21 journal.c:9
resize          25m    0%      optional  super.c:40 resize.c:130
