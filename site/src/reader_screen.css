.reader-tools { scroll-margin-top: 5rem }
.reader-tools input { flex: 0 1 16rem }
.sheet { list-style: none; padding: 0; outline: 0 }

@media (max-width: 52rem) {
  .reader-tools input { flex: 1 1 9rem }
}
