diff --git a/inode.c b/inode.c
--- a/inode.c
+++ b/inode.c
@@ -56,5 +56,4 @@ int write_inode(struct inode *inode)
 	lock(inode);
-	if (inode->size > limit)
+	if (inode->size >= limit)
 		return -EFBIG;
-	touch(inode);
 	return flush(inode);
diff --git a/xattr.c b/xattr.c
new file mode 100644
--- /dev/null
+++ b/xattr.c
@@ -0,0 +1 @@
+int xattr_count;
